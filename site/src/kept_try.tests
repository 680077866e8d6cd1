import random
import ./lane { LaneNumber }
import ./samples { at, half_ring }

test "a try from before Study has its last press as its only miss" {
  saved = `{"setup":{"nicks":[],"turn":4},"help":"unaided","presses":3,"last_press":{"nicks":[],"turn":2}}`
  var played = take_up(lane.open(2).puzzle, json.decode<KeptTry>(saved)) else panic("it's honest")
  played.press()
  expect played.presses == 4 and played.misses.map(miss => miss.turn) == [2, 4]
}

test "a scratch that was saved with no origins counts as drawn where it lies" {
  saved =
    `{"setup":{"nicks":[{"x":0,"y":-60},{"x":9,"y":-60}],"turn":4},"help":"unaided","presses":0}`
  var played = take_up(lane.open(2).puzzle, json.decode<KeptTry>(saved)) else panic("it's honest")
  played.move_scratch(copy played.scratch, at(0.0, -2.0))
  expect played.scratch.nicks == [at(0.0, -62.0), at(9.0, -62.0)]
}

test "a saved scratch is refused unless a player could have carried it from its origins" {
  given = lane.open(2).puzzle
  (here, rim) = (at(0.0, -60.0), given.slab.outline.just_inside(0.0))
  inside = at(rim.x - 2.0, 0.0)
  honest = Origin { drawn: at(0.0, -62.0), carried: at(0.0, 2.0) }
  cases: List<(Vector, List<Origin>, Bool)> = [
    (here, [honest], true),
    (here, [honest, honest], false),
    (here, [Origin { ..honest, carried: at(0.0, 3.0) }], false),
    (rim, [Origin { drawn: inside, carried: at(6.9, 0.0) }], true),
    (rim, [Origin { drawn: inside, carried: at(7.1, 0.0) }], false),
    (here, [Origin { drawn: at(0.0, -160.0), carried: at(0.0, 100.0) }], false),
    (here, [Origin { drawn: here, carried: at(1e308, -1e308) }], false),
  ]

  for (nick, origins, is_possible) in cases {
    setup = KeptSetup { nicks: [nick], turn: 0, origins }
    kept = KeptTry { setup, help: :unaided, presses: 0, last_press: none }
    expect (take_up(given, kept) is not none) == is_possible
  }
}

fn scratch_through(edit played: Try, points: [Vector]) {
  var pin = copy points[0]
  for point in points { played.drag_pin(edit pin, point) }
}

test "a try comes back from its saved text to the last digit" (number: LaneNumber, seed: u16) {
  var rng = random.new(seed), played = Try(lane.open(number).puzzle)
  nuts = copy played.puzzle.slab.nuts
  for _ in 0..6 {
    match rng.below(6) {
      0 => played.turn_to(edge.wrap(rng.below(edge.notch_count)))
      1 => played.hint()
      2 => played.wipe()
      3 => played.press()
      else => scratch_through(
        edit played,
        half_ring(nuts[rng.below(nuts.size)], 3.0 * rng.float(), rng.float()),
      )
    }

    kept = of(played) else return
    played.mend()
    expect take_up(played.puzzle, json.decode<KeptTry>(json.encode(kept))) == some(played)
  }
}

test "a try that no player could have made is refused" {
  given = lane.open(2).puzzle
  (nut, blank) = (given.slab.nuts[0], KeptSetup { nicks: [], turn: 0 })
  beside = nut.center + Vector.polar(nut.kind.length + 2.0, nut.tilt)
  longest = KeptSetup { nicks: List.filled(50, at(0.0, -60.0)), turn: 0 }
  honest = KeptTry { setup: longest, help: :shown_angle, presses: 7, last_press: longest }
  expect take_up(given, honest) is not none

  for nicks in [longest.nicks + [at(0.0, -60.0)], [nut.center], [beside], [at(0.0, 101.0)]] {
    expect take_up(given, KeptTry { ..honest, setup: KeptSetup { ..blank, nicks } }) is none
    expect take_up(given, KeptTry { ..honest, last_press: KeptSetup { ..blank, nicks } }) is none
    expect take_up(given, KeptTry { ..honest, earlier_misses: [KeptSetup { ..blank, nicks }] })
      is none
  }

  for presses in [-1, 0, Int.max_value()] {
    expect take_up(given, KeptTry { ..honest, presses }) is none
  }

  winning = KeptSetup { nicks: given.answer.scratch.nicks, turn: given.answer.turn }
  for last_press in [none, some(winning)] {
    expect take_up(given, KeptTry { ..honest, last_press }) is none
  }

  expect take_up(given, KeptTry { ..honest, earlier_misses: [blank, winning, blank] }) is none
  expect take_up(given, KeptTry { ..honest, presses: 0, last_press: none, earlier_misses: [blank] })
    is none
  for (presses, earlier, is_possible) in [
    (7, 6, true), (7, 7, false), (50, 9, true), (50, 10, false),
  ] {
    kept = KeptTry { ..honest, presses, earlier_misses: List.filled(earlier, blank) }
    expect (take_up(given, kept) is not none) == is_possible
  }
}
