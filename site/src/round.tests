import ./lane
import ./samples { at }

fn bagpipes() -> Round { Round(lane.open(2).puzzle) }

fn solve_by_hand(edit round: Round) {
  round.restore(copy round.puzzle.answer.scratch)
  round.turn_to(round.puzzle.answer.turn)
  round.press()
}

test "stars go by the number of presses" {
  for (misses, stars) in [(0, 3), (1, 3), (2, 2), (4, 2), (5, 1)] {
    var round = bagpipes()
    for _ in 0..misses {
      round.press()
      expect round.stars() == 0
      round.mend()
    }

    solve_by_hand(edit round)
    expect round.stars() == stars
  }
}

test "each hint costs a star" {
  var round = bagpipes()
  round.hint()
  expect round.turn == 31 and round.scratch.length() == 0
  solve_by_hand(edit round)
  expect round.stars() == 2

  round.mend()
  round.wipe()
  round.hint()
  round.press()
  expect round.stars() == 1
}

test "a broken slab can't be changed, and mending it keeps the scratch and the angle" {
  var round = bagpipes(), pin = at(0.0, 0.0)
  round.turn_to(5)
  round.drag_pin(edit pin, at(0.0, 40.0))
  round.press()
  before = copy round

  round.turn_to(9)
  round.drag_pin(edit pin, at(40.0, 40.0))
  round.wipe()
  round.hint()
  round.press()
  expect round == before

  round.mend()
  round.mend()
  expect round.is_whole() and round.previous == before.broken
  expect round.scratch == before.scratch and round.scratch.length() > 0 and round.turn == 5
}
