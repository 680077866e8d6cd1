// One player's try at one puzzle, from a blank slab to a win.
import json { Json }
import ./edge { Turn }
import ./pieces { Break }
import ./puzzle { Setup, Puzzle }
import ./scratch { Scratch }
import ./vector { Vector }
import ./wishes

pub type Help = unaided | shown_angle | shown_scratch
pub Help is Json

pub type Stars = Int where 0 <= it <= 3

pub const most_misses = 10

pub type Try {
  pub readonly puzzle: Frozen<Puzzle>,
  pub readonly scratch: Scratch,
  pub readonly turn: Turn = 0,
  pub readonly presses: Int = 0,
  pub readonly help: Help = :unaided,
  // How the slab lies in pieces. It's none while the slab is whole.
  pub readonly broken: Break? = none,
  // How it broke on the press before, to learn from.
  pub readonly previous: Break? = none,
  // The scratches and angles of the latest presses, oldest first. A win clears them.
  pub readonly misses: List<Setup> = [],
}
  claim is_playable(@puzzle, @scratch)
  // The pieces are always the ones that this scratch and this angle make.
  claim @broken is none or @broken == pieces.snap(@puzzle.slab, @scratch, @turn)
  claim @misses.size <= min(@presses, most_misses)
  claim every miss in @misses { is_miss(@puzzle, miss) }
  // The last crack is the one that the last press made, and only a miss is ever mended.
  claim match (@misses.last(), @broken) {
    (none, none) => @presses == 0 and @previous is none
    (none, some(won)) => wishes.is_peace(@puzzle.wishes, won.shares())
    (some(last), none) => @previous == pieces.snap(@puzzle.slab, last.scratch, last.turn)
    (some(last), some(_)) => identical(last, Setup { scratch: @scratch, turn: @turn })
  }

// The player has exactly as much scratch as the tested answer had, and it's all on the sugar.
fn is_playable(given: Puzzle, groove: Scratch) -> Bool {
  groove.allowance == given.answer.scratch.allowance and groove.lies_on(given.slab)
}

// A player could have pressed this, and it would have broken the slab without making peace.
spec fn is_miss(given: Puzzle, pressed: Setup) -> Bool {
  is_playable(given, pressed.scratch)
    and pieces.snap(given.slab, pressed.scratch, pressed.turn) is some(outcome)
    and not wishes.is_peace(given.wishes, outcome.shares())
}

pub fn Try.new(take given: Puzzle) -> Try {
  Try { scratch: given.blank_scratch(), puzzle: Frozen.of(given) }
}

pub fn Try.is_whole(self) -> Bool { @broken is none }

pub fn Try.turn_to(edit self, turn: Turn) {
  if @is_whole() { @turn = turn }
}

pub fn Try.drag_pin(edit self, edit pin: Vector, toward: Vector) {
  if @is_whole() { @scratch.drag(edit pin, toward, @puzzle.slab) }
}

pub fn Try.wipe(edit self) {
  if @is_whole() { @scratch = @puzzle.blank_scratch() }
}

// Makes the scratch one from earlier in the try, carried this far if the rim allows.
pub fn Try.move_scratch(edit self, earlier: Scratch, distance: Vector) {
  require is_playable(@puzzle, earlier)
  claim if @is_whole() { identical(@scratch, earlier.moved(distance, @puzzle.slab)) }
  claim identical(self, Try { ..old self, scratch: @scratch })

  if @is_whole() { @scratch = earlier.moved(distance, @puzzle.slab) }
}

// Brings back a scratch from earlier in the try.
pub fn Try.restore(edit self, take earlier: Scratch) {
  require is_playable(@puzzle, earlier)
  claim if @is_whole() { identical(self, Try { ..old self, scratch: earlier }) }

  if @is_whole() { @scratch = earlier }
}

// Sets the slab up as it was for one of the misses.
pub fn Try.go_from(edit self, index: Size) {
  require index < @misses.size
  claim if @is_whole() {
    identical(Setup { scratch: @scratch, turn: @turn }, @misses[index])
  }

  claim identical(self, Try { ..old self, scratch: @scratch, turn: @turn })

  if not @is_whole() { return }
  @scratch = @misses[index].scratch
  @turn = @misses[index].turn
}

spec fn Try.would_win(self) -> Bool {
  puzzle.makes_peace(@puzzle.slab, @puzzle.wishes, Setup { scratch: @scratch, turn: @turn })
}

pub fn Try.press(edit self) {
  claim @is_won() == (old self).would_win()

  // A miss joins the others, and pushes out the oldest of ten.
  spec all_misses = old @misses + [Setup { scratch: old @scratch, turn: old @turn }]
  claim if (old self).is_whole() and not @is_won() {
    identical(@misses[..], all_misses[max(all_misses.size - 10, 0)..])
      and @presses == old @presses + 1
  }

  if not @is_whole() { return }
  broken = pieces.snap(@puzzle.slab, @scratch, @turn) else panic("a poured slab can be crossed")
  if wishes.is_peace(@puzzle.wishes, broken.shares()) {
    @misses.clear()
  } else {
    if @misses.size == most_misses { _ = @misses.remove(0) }
    @misses.push(Setup { scratch: @scratch, turn: @turn })
  }

  @broken = broken
  @presses += 1
}

// Makes the slab whole again after a miss, with its scratch and its angle as they were.
pub fn Try.mend(edit self) {
  if not @is_whole() and not @is_won() { @previous = @broken.take() }
}

// The first hint turns the slab to the answer's angle, and any later one scratches it too.
pub fn Try.hint(edit self) {
  claim if @is_whole() and old @help != :unaided { @would_win() }

  if not @is_whole() { return }
  @turn = @puzzle.answer.turn
  if @help == :unaided {
    @help = :shown_angle
  } else {
    @help = :shown_scratch
    @scratch = @puzzle.answer.scratch
  }
}

pub fn Try.is_won(self) -> Bool {
  broken = @broken else return false
  wishes.is_peace(@puzzle.wishes, broken.shares())
}

pub fn Try.stars(self) -> Stars {
  claim (result > 0) == @is_won()

  if not @is_won() { return 0 }
  if @help == :shown_scratch or @presses > 5 { return 1 }
  if @help == :shown_angle or @presses > 2 { 2 } else { 3 }
}

// The try that has come this far, with the slab whole. Returns none if no player could have made
// these misses in this many presses.
pub fn resume(given: Puzzle, now: Setup, help: Help, presses: Int, misses: [Setup]) -> Try? {
  proved require is_playable(given, now.scratch)
  proved require every miss in misses { is_playable(given, miss.scratch) }
  claim (result is not none)
    == (misses.is_empty() == (presses == 0)
      and misses.size <= min(presses, most_misses)
      and every miss in misses { is_miss(given, miss) })
  claim if result is some(back) {
    back.is_whole()
      and identical(
        (back.puzzle, back.scratch, back.turn),
        (Frozen.of(given), now.scratch, now.turn),
      )
      and (back.presses, back.help) == (presses, help)
      and identical(back.misses[..], misses)
  }

  if misses.is_empty() != (presses == 0) or misses.size > min(presses, most_misses) { return none }
  var previous: Break? = none
  for miss in misses {
    broken = try pieces.snap(given.slab, miss.scratch, miss.turn)
    if wishes.is_peace(given.wishes, broken.shares()) { return none }
    previous = broken
  }

  Try { ..Try(given), scratch: now.scratch, turn: now.turn, help, presses, previous, misses }
}
