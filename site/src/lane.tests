import ./puzzle { Setup }
import ./samples { half_ring, unsteady_hands }
import ./scratch

expect plans.size == feud_count and Neighbor.all.size == feud_count + 1

test "every feud's answer makes peace, and the slab as it arrives doesn't" {
  for number in 1..=feud_count {
    made = open(number).puzzle
    expect puzzle.makes_peace(made.slab, made.wishes, made.answer)
    untouched = Setup { scratch: made.blank_scratch(), turn: 0 }
    expect not puzzle.makes_peace(made.slab, made.wishes, untouched)
  }
}

test "only the first feud can be settled without a scratch" {
  for number in 1..=feud_count {
    made = open(number).puzzle
    expect puzzle.is_solved_by_turning(made.slab, made.wishes) == (number == 1)
  }
}

test "every answer forgives a hand that's a millimeter and a half out" {
  for index, plan in plans {
    made = open(index + 1).puzzle
    for (dx, dy) in unsteady_hands {
      stroke = plan.stroke.map(((x, y)) => Vector { x: F64(x) + dx, y: F64(y) + dy })
      shaky = Setup { scratch: scratch.traced(stroke, plan.allowance, made.slab), turn: plan.turn }
      expect puzzle.makes_peace(made.slab, made.wishes, shaky)
    }
  }
}

test "a scratch around the second feud's stray nut makes peace, however closely it's drawn" {
  made = open(2).puzzle
  for gap in [3.0, 2.0, 1.0, 0.3] {
    stroke = half_ring(made.slab.nuts[3], gap, 1.0)
    groove = scratch.traced(stroke, made.sketch.allowance, made.slab)
    expect puzzle.makes_peace(made.slab, made.wishes, Setup { scratch: groove, turn: 32 })
  }
}
