import ./kept_try
import ./lane
import ./samples { at }

fn bagpipes() -> Try { Try(lane.open(2).puzzle) }

fn solve_by_hand(edit played: Try) {
  played.restore(copy played.puzzle.answer.scratch)
  played.turn_to(played.puzzle.answer.turn)
  played.press()
}

test "stars go by the number of presses" {
  for (misses, stars) in [(0, 3), (1, 3), (2, 2), (4, 2), (5, 1)] {
    var played = bagpipes()
    for _ in 0..misses {
      played.press()
      expect played.stars() == 0
      played.mend()
    }

    solve_by_hand(edit played)
    expect played.stars() == stars
  }
}

test "each hint costs a star" {
  var played = bagpipes()
  played.hint()
  expect played.turn == 31 and played.scratch.length() == 0
  solve_by_hand(edit played)
  expect played.stars() == 2

  played = bagpipes()
  played.hint()
  played.hint()
  played.press()
  expect played.stars() == 1
}

test "a broken slab can't be changed, and mending it keeps the scratch and the angle" {
  var played = bagpipes(), pin = at(0.0, 0.0)
  played.turn_to(5)
  played.drag_pin(edit pin, at(0.0, 40.0))
  played.press()
  before = copy played

  played.turn_to(9)
  played.drag_pin(edit pin, at(40.0, 40.0))
  played.move_scratch(before.scratch, at(5.0, 0.0))
  played.wipe()
  played.hint()
  played.press()
  expect played == before

  played.mend()
  played.mend()
  expect played.is_whole() and played.previous == before.broken
  expect played.scratch == before.scratch and played.scratch.length() > 0 and played.turn == 5
}

test "a win ends the try" {
  var played = bagpipes()
  solve_by_hand(edit played)
  played.mend()
  expect played.is_won() and kept_try.of(played) is none
}

fn miss_at(edit played: Try, turn: Turn) {
  played.turn_to(turn)
  played.press()
  played.mend()
}

test "a try keeps its last ten misses, until it's won" {
  var played = bagpipes()
  for turn in 0..12 { miss_at(edit played, turn) }
  expect played.misses.map(miss => miss.turn) == [2, 3, 4, 5, 6, 7, 8, 9, 10, 11]
  expect kept_try.take_up(played.puzzle, kept_try.of(played) else panic("it isn't won"))
    == some(played)
  solve_by_hand(edit played)
  expect played.misses.is_empty()
}
