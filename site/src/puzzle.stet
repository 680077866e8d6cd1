// A slab and two neighbors' wishes. There's no way to make one without an answer that works.
import ./edge { Side, Turn }
import ./pieces
import ./scratch { Scratch }
import ./slab { Slab }
import ./wishes { Wishes }

pub data Answer { scratch: Scratch, turn: Turn }

pub type Puzzle {
  pub readonly slab: Slab,
  pub readonly wishes: Wishes,
  pub readonly answer: Answer,
}
  claim makes_peace(@slab, @wishes, @answer)

// Snaps the slab as the answer says, and returns none unless that satisfies both neighbors.
pub fn tested(take slab: Slab, take wishes: Wishes, take answer: Answer) -> Puzzle? {
  if makes_peace(slab, wishes, answer) { Puzzle { slab, wishes, answer } } else { none }
}

// A player gets the same allowance that the answer had.
pub fn Puzzle.blank_scratch(self) -> Scratch {
  claim result.nicks.is_empty() and result.allowance >= @answer.scratch.length()

  Scratch(@answer.scratch.allowance)
}

pub fn makes_peace(slab: Slab, wanted: Wishes, answer: Answer) -> Bool {
  claim result
    == (pieces.snap(slab, answer.scratch, answer.turn) is some(outcome)
      and every side: Side { wishes.is_content(wanted, outcome.shares(), side) })

  broken = pieces.snap(slab, answer.scratch, answer.turn) else return false
  wishes.is_peace(wanted, broken.shares())
}

// Whether some angle makes peace with no scratch at all.
pub fn is_solved_by_turning(slab: Slab, wanted: Wishes) -> Bool {
  for turn in 0..edge.notch_count {
    if makes_peace(slab, wanted, Answer { scratch: Scratch(0), turn }) { return true }
  }

  false
}
