// The acts of the show that a press sets off, and their timing.

// These are seconds after the press.
pub table Act | start: F64 | end: F64 {
  bending     | 0.0        | 0.3
  cracking    | 0.3        | 0.8
  parting     | 0.8        | 1.05
  carrying    | 1.4        | 2.0
  weighing    | 2.0        | 2.6
  reacting    | 2.6        | 3.2
}

pub const length = Act.reacting.end

// This goes from 0 to 1 during the act.
pub fn Act.progress(self, seconds: F64) -> F64 {
  ((seconds - @start) / (@end - @start)).clamp(0.0, 1.0)
}

// The same, but it starts and stops gently.
pub fn Act.eased(self, seconds: F64) -> F64 {
  part = @progress(seconds)
  part * part * (3.0 - 2.0 * part)
}

// A number that counts up to its total during the act.
pub fn Act.count_to(self, total: Int, seconds: F64) -> Int {
  (F64(total) * @eased(seconds)).round().to_int_clamped(0, total)
}

expect [0.0, 2.3, 9.0].map(seconds => Act.weighing.count_to(1204, seconds)) == [0, 602, 1204]
