import json
import random
import ./lane { LaneNumber }
import ./samples { at, half_ring }

fn bagpipes() -> Round { Round(lane.open(2).puzzle) }

fn solve_by_hand(edit round: Round) {
  round.restore(copy round.puzzle.answer.scratch)
  round.turn_to(round.puzzle.answer.turn)
  round.press()
}

test "stars go by the number of presses" {
  for (misses, stars) in [(0, 3), (1, 3), (2, 2), (4, 2), (5, 1)] {
    var round = bagpipes()
    for _ in 0..misses {
      round.press()
      expect round.stars() == 0
      round.mend()
    }

    solve_by_hand(edit round)
    expect round.stars() == stars
  }
}

test "each hint costs a star" {
  var round = bagpipes()
  round.hint()
  expect round.turn == 31 and round.scratch.length() == 0
  solve_by_hand(edit round)
  expect round.stars() == 2

  round = bagpipes()
  round.hint()
  round.hint()
  round.press()
  expect round.stars() == 1
}

test "a broken slab can't be changed, and mending it keeps the scratch and the angle" {
  var round = bagpipes(), pin = at(0.0, 0.0)
  round.turn_to(5)
  round.drag_pin(edit pin, at(0.0, 40.0))
  round.press()
  before = copy round

  round.turn_to(9)
  round.drag_pin(edit pin, at(40.0, 40.0))
  round.move_scratch(before.scratch, at(5.0, 0.0))
  round.wipe()
  round.hint()
  round.press()
  expect round == before

  round.mend()
  round.mend()
  expect round.is_whole() and round.previous == before.broken
  expect round.scratch == before.scratch and round.scratch.length() > 0 and round.turn == 5
}

test "a win ends the try" {
  var round = bagpipes()
  solve_by_hand(edit round)
  round.mend()
  expect round.is_won() and round.kept() is none
}

fn miss_at(edit round: Round, turn: Turn) {
  round.turn_to(turn)
  round.press()
  round.mend()
}

test "a try keeps its last ten misses, until it's won" {
  var round = bagpipes()
  for turn in 0..12 { miss_at(edit round, turn) }
  expect round.misses.map(miss => miss.turn) == [2, 3, 4, 5, 6, 7, 8, 9, 10, 11]
  expect resume(round.puzzle, round.kept() else panic("it isn't won")) == some(round)
  solve_by_hand(edit round)
  expect round.misses.is_empty()
}

test "a try from before Study has its last press as its only miss" {
  saved = `{"setup":{"nicks":[],"turn":4},"help":"unaided","presses":3,"last_press":{"nicks":[],"turn":2}}`
  var round = resume(bagpipes().puzzle, json.decode<KeptTry>(saved)) else panic("it's honest")
  miss_at(edit round, 4)
  expect round.presses == 4 and round.misses.map(miss => miss.turn) == [2, 4]
}

test "a scratch that was saved with no origins counts as drawn where it lies" {
  saved =
    `{"setup":{"nicks":[{"x":0,"y":-60},{"x":9,"y":-60}],"turn":4},"help":"unaided","presses":0}`
  var round = resume(bagpipes().puzzle, json.decode<KeptTry>(saved)) else panic("it's honest")
  round.move_scratch(copy round.scratch, at(0.0, -2.0))
  expect round.scratch.nicks == [at(0.0, -62.0), at(9.0, -62.0)]
}

test "a saved scratch is refused unless a player could have carried it from its origins" {
  given = lane.open(2).puzzle
  (here, rim) = (at(0.0, -60.0), given.slab.outline.just_inside(0.0))
  inside = at(rim.x - 2.0, 0.0)
  honest = Origin { drawn: at(0.0, -62.0), carried: at(0.0, 2.0) }
  cases: List<(Vector, List<Origin>, Bool)> = [
    (here, [honest], true),
    (here, [honest, honest], false),
    (here, [Origin { ..honest, carried: at(0.0, 3.0) }], false),
    (rim, [Origin { drawn: inside, carried: at(6.9, 0.0) }], true),
    (rim, [Origin { drawn: inside, carried: at(7.1, 0.0) }], false),
    (here, [Origin { drawn: at(0.0, -160.0), carried: at(0.0, 100.0) }], false),
    (here, [Origin { drawn: here, carried: at(1e308, -1e308) }], false),
  ]

  for (nick, origins, is_possible) in cases {
    setup = KeptSetup { nicks: [nick], turn: 0, origins }
    kept = KeptTry { setup, help: :unaided, presses: 0, last_press: none }
    expect (resume(given, kept) is not none) == is_possible
  }
}

fn scratch_through(edit round: Round, points: [Vector]) {
  var pin = copy points[0]
  for point in points { round.drag_pin(edit pin, point) }
}

test "a try comes back from its saved text to the last digit" (number: LaneNumber, seed: u16) {
  var rng = random.new(seed), round = Round(lane.open(number).puzzle)
  nuts = copy round.puzzle.slab.nuts
  for _ in 0..6 {
    match rng.below(6) {
      0 => round.turn_to(edge.wrap(rng.below(edge.notch_count)))
      1 => round.hint()
      2 => round.wipe()
      3 => round.press()
      else => scratch_through(
        edit round,
        half_ring(nuts[rng.below(nuts.size)], 3.0 * rng.float(), rng.float()),
      )
    }

    kept = round.kept() else return
    round.mend()
    expect resume(round.puzzle, json.decode<KeptTry>(json.encode(kept))) == some(round)
  }
}

test "a try that no player could have made is refused" {
  given = lane.open(2).puzzle
  (nut, blank) = (given.slab.nuts[0], KeptSetup { nicks: [], turn: 0 })
  beside = nut.center + Vector.polar(nut.kind.length + 2.0, nut.tilt)
  longest = KeptSetup { nicks: List.filled(50, at(0.0, -60.0)), turn: 0 }
  honest = KeptTry { setup: longest, help: :shown_angle, presses: 7, last_press: longest }
  expect resume(given, honest) is not none

  for nicks in [longest.nicks + [at(0.0, -60.0)], [nut.center], [beside], [at(0.0, 101.0)]] {
    expect resume(given, KeptTry { ..honest, setup: KeptSetup { ..blank, nicks } }) is none
    expect resume(given, KeptTry { ..honest, last_press: KeptSetup { ..blank, nicks } }) is none
    expect resume(given, KeptTry { ..honest, earlier_misses: [KeptSetup { ..blank, nicks }] })
      is none
  }

  for presses in [-1, 0, Int.max_value()] {
    expect resume(given, KeptTry { ..honest, presses }) is none
  }

  winning = KeptSetup { nicks: given.answer.scratch.nicks, turn: given.answer.turn }
  for last_press in [none, some(winning)] {
    expect resume(given, KeptTry { ..honest, last_press }) is none
  }

  expect resume(given, KeptTry { ..honest, earlier_misses: [blank, winning, blank] }) is none
  expect resume(given, KeptTry { ..honest, presses: 0, last_press: none, earlier_misses: [blank] })
    is none
  for (presses, earlier, is_possible) in [
    (7, 6, true), (7, 7, false), (50, 9, true), (50, 10, false),
  ] {
    kept = KeptTry { ..honest, presses, earlier_misses: List.filled(earlier, blank) }
    expect (resume(given, kept) is not none) == is_possible
  }
}
