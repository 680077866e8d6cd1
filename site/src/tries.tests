import json
import random
import ./lane { LaneNumber }
import ./samples { at, half_ring }

fn bagpipes() -> Try { Try(lane.open(2).puzzle) }

fn solve_by_hand(edit played: Try) {
  played.restore(copy played.puzzle.answer.scratch)
  played.turn_to(played.puzzle.answer.turn)
  played.press()
}

test "stars go by the number of presses" {
  for (misses, stars) in [(0, 3), (1, 3), (2, 2), (4, 2), (5, 1)] {
    var played = bagpipes()
    for _ in 0..misses {
      played.press()
      expect played.stars() == 0
      played.mend()
    }

    solve_by_hand(edit played)
    expect played.stars() == stars
  }
}

test "each hint costs a star" {
  var played = bagpipes()
  played.hint()
  expect played.turn == 31 and played.scratch.length() == 0
  solve_by_hand(edit played)
  expect played.stars() == 2

  played = bagpipes()
  played.hint()
  played.hint()
  played.press()
  expect played.stars() == 1
}

test "a broken slab can't be changed, and mending it keeps the scratch and the angle" {
  var played = bagpipes(), pin = at(0.0, 0.0)
  played.turn_to(5)
  played.drag_pin(edit pin, at(0.0, 40.0))
  played.press()
  before = copy played

  played.turn_to(9)
  played.drag_pin(edit pin, at(40.0, 40.0))
  played.move_scratch(before.scratch, at(5.0, 0.0))
  played.wipe()
  played.hint()
  played.press()
  expect played == before

  played.mend()
  played.mend()
  expect played.is_whole() and played.previous == before.broken
  expect played.scratch == before.scratch and played.scratch.length() > 0 and played.turn == 5
}

test "a win ends the try" {
  var played = bagpipes()
  solve_by_hand(edit played)
  played.mend()
  expect played.is_won() and played.kept() is none
}

fn miss_at(edit played: Try, turn: Turn) {
  played.turn_to(turn)
  played.press()
  played.mend()
}

test "a try keeps its last ten misses, until it's won" {
  var played = bagpipes()
  for turn in 0..12 { miss_at(edit played, turn) }
  expect played.misses.map(miss => miss.turn) == [2, 3, 4, 5, 6, 7, 8, 9, 10, 11]
  expect resume(played.puzzle, played.kept() else panic("it isn't won")) == some(played)
  solve_by_hand(edit played)
  expect played.misses.is_empty()
}

test "a try from before Study has its last press as its only miss" {
  saved = `{"setup":{"nicks":[],"turn":4},"help":"unaided","presses":3,"last_press":{"nicks":[],"turn":2}}`
  var played = resume(bagpipes().puzzle, json.decode<KeptTry>(saved)) else panic("it's honest")
  miss_at(edit played, 4)
  expect played.presses == 4 and played.misses.map(miss => miss.turn) == [2, 4]
}

test "a scratch that was saved with no origins counts as drawn where it lies" {
  saved =
    `{"setup":{"nicks":[{"x":0,"y":-60},{"x":9,"y":-60}],"turn":4},"help":"unaided","presses":0}`
  var played = resume(bagpipes().puzzle, json.decode<KeptTry>(saved)) else panic("it's honest")
  played.move_scratch(copy played.scratch, at(0.0, -2.0))
  expect played.scratch.nicks == [at(0.0, -62.0), at(9.0, -62.0)]
}

test "a saved scratch is refused unless a player could have carried it from its origins" {
  given = lane.open(2).puzzle
  (here, rim) = (at(0.0, -60.0), given.slab.outline.just_inside(0.0))
  inside = at(rim.x - 2.0, 0.0)
  honest = Origin { drawn: at(0.0, -62.0), carried: at(0.0, 2.0) }
  cases: List<(Vector, List<Origin>, Bool)> = [
    (here, [honest], true),
    (here, [honest, honest], false),
    (here, [Origin { ..honest, carried: at(0.0, 3.0) }], false),
    (rim, [Origin { drawn: inside, carried: at(6.9, 0.0) }], true),
    (rim, [Origin { drawn: inside, carried: at(7.1, 0.0) }], false),
    (here, [Origin { drawn: at(0.0, -160.0), carried: at(0.0, 100.0) }], false),
    (here, [Origin { drawn: here, carried: at(1e308, -1e308) }], false),
  ]

  for (nick, origins, is_possible) in cases {
    setup = KeptSetup { nicks: [nick], turn: 0, origins }
    kept = KeptTry { setup, help: :unaided, presses: 0, last_press: none }
    expect (resume(given, kept) is not none) == is_possible
  }
}

fn scratch_through(edit played: Try, points: [Vector]) {
  var pin = copy points[0]
  for point in points { played.drag_pin(edit pin, point) }
}

test "a try comes back from its saved text to the last digit" (number: LaneNumber, seed: u16) {
  var rng = random.new(seed), played = Try(lane.open(number).puzzle)
  nuts = copy played.puzzle.slab.nuts
  for _ in 0..6 {
    match rng.below(6) {
      0 => played.turn_to(edge.wrap(rng.below(edge.notch_count)))
      1 => played.hint()
      2 => played.wipe()
      3 => played.press()
      else => scratch_through(
        edit played,
        half_ring(nuts[rng.below(nuts.size)], 3.0 * rng.float(), rng.float()),
      )
    }

    kept = played.kept() else return
    played.mend()
    expect resume(played.puzzle, json.decode<KeptTry>(json.encode(kept))) == some(played)
  }
}

test "a try that no player could have made is refused" {
  given = lane.open(2).puzzle
  (nut, blank) = (given.slab.nuts[0], KeptSetup { nicks: [], turn: 0 })
  beside = nut.center + Vector.polar(nut.kind.length + 2.0, nut.tilt)
  longest = KeptSetup { nicks: List.filled(50, at(0.0, -60.0)), turn: 0 }
  honest = KeptTry { setup: longest, help: :shown_angle, presses: 7, last_press: longest }
  expect resume(given, honest) is not none

  for nicks in [longest.nicks + [at(0.0, -60.0)], [nut.center], [beside], [at(0.0, 101.0)]] {
    expect resume(given, KeptTry { ..honest, setup: KeptSetup { ..blank, nicks } }) is none
    expect resume(given, KeptTry { ..honest, last_press: KeptSetup { ..blank, nicks } }) is none
    expect resume(given, KeptTry { ..honest, earlier_misses: [KeptSetup { ..blank, nicks }] })
      is none
  }

  for presses in [-1, 0, Int.max_value()] {
    expect resume(given, KeptTry { ..honest, presses }) is none
  }

  winning = KeptSetup { nicks: given.answer.scratch.nicks, turn: given.answer.turn }
  for last_press in [none, some(winning)] {
    expect resume(given, KeptTry { ..honest, last_press }) is none
  }

  expect resume(given, KeptTry { ..honest, earlier_misses: [blank, winning, blank] }) is none
  expect resume(given, KeptTry { ..honest, presses: 0, last_press: none, earlier_misses: [blank] })
    is none
  for (presses, earlier, is_possible) in [
    (7, 6, true), (7, 7, false), (50, 9, true), (50, 10, false),
  ] {
    kept = KeptTry { ..honest, presses, earlier_misses: List.filled(earlier, blank) }
    expect (resume(given, kept) is not none) == is_possible
  }
}
