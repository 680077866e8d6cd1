// A slab and two neighbors' wishes. There's no way to make one without an answer that works.
import math { tau }
import ./edge { Side, Turn }
import ./pieces
import ./scratch { Scratch }
import ./slab { Slab }
import ./vector { Vector }
import ./wishes { Wishes }

// A scratch and an angle, which are all that a player chooses for a press.
pub data Setup { scratch: Scratch, turn: Turn }

// How to make an answer: drag the pin through the points of `stroke`, and turn the slab by `turn`.
pub data Sketch { stroke: List<Vector>, allowance: Size, turn: Turn }

// What comes of following a sketch with a hand that's out by `slip`.
fn Sketch.followed(self, slab: Slab, slip: Vector = Vector {}) -> Setup {
  points = @stroke.map(point => point + slip)
  Setup { scratch: scratch.traced(points, @allowance, slab), turn: @turn }
}

pub type Puzzle {
  pub readonly slab: Slab,
  pub readonly wishes: Wishes,
  pub readonly sketch: Sketch,
  pub readonly answer: Setup,
}
  claim makes_peace(@slab, @wishes, @answer)
  claim identical(@answer, @sketch.followed(@slab))
  claim @answer.scratch.lies_on(@slab)

// Snaps the slab as the sketch says, and returns none unless that satisfies both neighbors.
pub fn tested(take slab: Slab, take wishes: Wishes, take sketch: Sketch) -> Puzzle? {
  answer = sketch.followed(slab)
  if makes_peace(slab, wishes, answer) { Puzzle { slab, wishes, sketch, answer } } else { none }
}

// No hand is exact. These are 1.5 mm off, in each of eight directions.
const slips = List.filled_by(8, eighth => Vector.polar(1.5, F64(eighth) * tau / 8.0))

pub fn Puzzle.forgives_slips(self) -> Bool {
  slips.all(slip => makes_peace(@slab, @wishes, @sketch.followed(@slab, slip: slip)))
}

// A player gets the same allowance that the answer had.
pub fn Puzzle.blank_scratch(self) -> Scratch {
  claim result.nicks.is_empty() and result.allowance >= @answer.scratch.length()

  Scratch(@answer.scratch.allowance)
}

pub fn makes_peace(slab: Slab, wanted: Wishes, setup: Setup) -> Bool {
  claim result
    == (pieces.snap(slab, setup.scratch, setup.turn) is some(outcome)
      and every side: Side { wishes.is_content(wanted, outcome.shares(), side) })

  broken = pieces.snap(slab, setup.scratch, setup.turn) else return false
  wishes.is_peace(wanted, broken.shares())
}

// Whether some angle makes peace with no scratch at all.
pub fn is_solved_by_turning(slab: Slab, wanted: Wishes) -> Bool {
  for turn in 0..edge.notch_count {
    if makes_peace(slab, wanted, Setup { scratch: Scratch(0), turn }) { return true }
  }

  false
}
