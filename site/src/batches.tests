import ./puzzle { Setup }
import ./samples { unsteady_hands }

test "any batch has an answer that works, even 1.5 mm off, and can't be settled by turning alone" {
  set_time_limit(120s)
  for batch in 1..=30 {
    made = open(batch).puzzle
    expect puzzle.makes_peace(made.slab, made.wishes, made.answer)
    expect not puzzle.is_solved_by_turning(made.slab, made.wishes)
    for (dx, dy) in unsteady_hands {
      stroke = made.sketch.stroke.map(point => point + Vector { x: dx, y: dy })
      shaky = Setup { scratch: scratch.traced(stroke, 90, made.slab), turn: made.answer.turn }
      expect puzzle.makes_peace(made.slab, made.wishes, shaky)
    }
  }
}

test "a batch is the same each time, and is between two different neighbors" {
  expect open(7) == open(7) and open(7).puzzle.slab != open(8).puzzle.slab
  expect open(7).story.speeches.on_table.neighbor != open(7).story.speeches.overhang.neighbor
}
