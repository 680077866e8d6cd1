// One player's tries at one puzzle.
import ./edge { Turn }
import ./pieces { Break }
import ./puzzle { Answer, Puzzle }
import ./scratch { Scratch }
import ./vector { Vector }
import ./wishes

pub type Help = unaided | shown_angle | shown_scratch
pub type Stars = Int where 0 <= it <= 3

pub type Round {
  pub readonly puzzle: Frozen<Puzzle>,
  pub readonly scratch: Scratch,
  pub readonly turn: Turn = 0,
  pub readonly presses: Int = 0,
  pub readonly help: Help = :unaided,
  // How the slab lies in pieces. It's none while the slab is whole.
  pub readonly broken: Break? = none,
  // How it broke on the try before, to learn from.
  pub readonly previous: Break? = none,
}
  // The player has exactly as much scratch as the tested answer had.
  claim @scratch.allowance == @puzzle.answer.scratch.allowance
  // The pieces are always the ones that this scratch and this angle make.
  claim @broken is none or @broken == pieces.snap(@puzzle.slab, @scratch, @turn)

pub fn Round.new(take given: Puzzle) -> Round {
  Round { scratch: given.blank_scratch(), puzzle: Frozen.of(given) }
}

pub fn Round.is_whole(self) -> Bool { @broken is none }

pub fn Round.turn_to(edit self, turn: Turn) {
  if @is_whole() { @turn = turn }
}

pub fn Round.drag_pin(edit self, edit pin: Vector, toward: Vector) {
  if @is_whole() { @scratch.drag(edit pin, toward, @puzzle.slab) }
}

pub fn Round.wipe(edit self) {
  if @is_whole() { @scratch = @puzzle.blank_scratch() }
}

// Brings back a scratch from earlier in the round.
pub fn Round.restore(edit self, take earlier: Scratch) {
  require earlier.allowance == @scratch.allowance

  if @is_whole() { @scratch = earlier }
}

spec fn Round.would_win(self) -> Bool {
  puzzle.makes_peace(@puzzle.slab, @puzzle.wishes, Answer { scratch: @scratch, turn: @turn })
}

pub fn Round.press(edit self) {
  claim @is_won() == (old self).would_win()

  if not @is_whole() { return }
  @broken = pieces.snap(@puzzle.slab, @scratch, @turn) else panic("a poured slab can be crossed")
  @presses += 1
}

// Makes the slab whole again, with its scratch and its angle as they were.
pub fn Round.mend(edit self) {
  if not @is_whole() { @previous = @broken.take() }
}

// The first hint turns the slab to the answer's angle, and any later one scratches it too.
pub fn Round.hint(edit self) {
  claim if @is_whole() and old @help != :unaided { @would_win() }

  if not @is_whole() { return }
  @turn = @puzzle.answer.turn
  if @help == :unaided {
    @help = :shown_angle
  } else {
    @help = :shown_scratch
    @scratch = @puzzle.answer.scratch
  }
}

pub fn Round.is_won(self) -> Bool {
  broken = @broken else return false
  wishes.is_peace(@puzzle.wishes, broken.shares())
}

pub fn Round.stars(self) -> Stars {
  claim (result > 0) == @is_won()

  if not @is_won() { return 0 }
  if @help == :shown_scratch or @presses > 5 { return 1 }
  if @help == :shown_angle or @presses > 2 { 2 } else { 3 }
}
