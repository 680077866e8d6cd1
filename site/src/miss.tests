import ./borders
import ./lane { LaneNumber }
import ./looking { on_slab }
import ./samples { at }

// Points are as they're seen on the screen before the slab is turned.
fn missed(number: LaneNumber, strokes: [(Vector, Vector)], turn: edge.Turn) -> Miss {
  var played = Try(lane.open(number).puzzle)
  for (from, to) in strokes {
    var pin = from
    played.drag_pin(edit pin, to)
  }

  played.turn_to(turn)
  played.press()
  recall(played, 0) else panic("it's a miss")
}

fn answer(studied: Miss, x: F64, y: F64) -> Text {
  studied.explain(studied.reason_at(on_slab(at(x, y), studied.pressed.turn)))
}

test "each spot gets the first answer that fits" {
  studied = missed(1, [(at(-25.0, -30.0), at(-25.0, 11.0))], 0)
  expect answer(studied, 0.0, 110.0) == "Press 1, at 0°. The crack used 0 of your 40 mm."
  expect answer(studied, 16.0, -18.0) == "Nuts never break."
  expect answer(studied, -2.0, 0.0) == "The crack went through here."
  expect answer(studied, 60.0, -30.0) == "No crack can go through here."
  expect answer(studied, 2.0, -79.0) == "Just as easy, but ties go toward the table."
  expect answer(studied, -26.0, -10.0) == "This way is harder, by 11 mm of sugar."

  // A way that doubled back beside the peanut would give 53.
  expect answer(studied, 20.0, -11.0) == "This way is harder, by 60 mm of sugar."
}

test "the answers go by the angle of the press" {
  studied = missed(8, [(at(0.0, -60.0), at(0.0, -19.0)), (at(35.0, 0.0), at(35.0, 21.0))], 1)
  expect studied.summary() == "Press 1, at 5°. The crack used 40 of your 60 mm."
  expect answer(studied, 34.0, 13.0) == "This way is harder, by 58 mm of sugar."
  expect answer(studied, -20.0, 20.0) == "This way is harder, by 44 mm of sugar."
}

// The search's answer is checked on every call, and a bad one would panic.
test "every seam of a crowded slab has an answer, and each way is drawn along its seams" {
  set_time_limit(3m)
  studied = missed(12, [(at(-30.0, -60.0), at(30.0, 20.0))], 7)
  slab = studied.puzzle.slab
  var ways = 0, dead_ends = 0
  for number, seam in slab.mosaic.seams {
    distance = Edge(7).overhang(seam.middle).abs()
    match studied.reason_for(number) {
      :other_way(steps, _) => {
        ways += 1
        expect distance <= 420 and passes(borders.line_along(slab, steps), seam.middle)
      }
      :impossible => if distance <= 420 { dead_ends += 1 }
      else => {}
    }
  }

  expect ways > 2000 and 0 < dead_ends < 300
}

fn passes(line: [Vector], point: Vector) -> Bool {
  for index in 1..line.size {
    (start, span) = (line[index - 1], line[index] - line[index - 1])
    part = ((point - start).dot(span) / span.dot(span)).clamp(0.0, 1.0)
    if point.is_within(1.5, start + span * part) { return true }
  }

  false
}
