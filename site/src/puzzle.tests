import ./samples { at, disc, nut }
import ./share { Both }

fn opposite_nuts() -> Slab {
  disc(nuts: [nut(:almond, -55.0, 0.0), nut(:peanut, 55.0, 0.0)])
}

test "a puzzle is only made if its answer works" {
  wanted: Wishes = Both { on_table: [:all_of(:almond)], overhang: [:all_of(:peanut)] }
  expect tested(opposite_nuts(), wanted, Sketch { stroke: [], allowance: 0, turn: 0 }) is not none
  expect tested(opposite_nuts(), wanted, Sketch { stroke: [], allowance: 0, turn: 36 }) is none
  expect is_solved_by_turning(opposite_nuts(), wanted)
}

fn upright_sketch(x: F64) -> Sketch {
  Sketch { stroke: [at(x, -76.0), at(x, 76.0)], allowance: 160, turn: 0 }
}

test "a lopsided share of a disc takes a scratch" {
  wanted: Wishes = Both { on_table: [:at_least(100)], overhang: [] }
  expect not is_solved_by_turning(disc(), wanted)

  made = tested(disc(), wanted, upright_sketch(25.0)) else panic("it should work")
  expect made.blank_scratch().length_left() == 160
}

// A groove at 43 mm still weakens the last seams within reach, and one at 44.5 mm weakens none.
test "an answer may work for a perfect hand, and still not forgive a slip" {
  wanted: Wishes = Both { on_table: [:at_least(120)], overhang: [] }
  expect tested(disc(), wanted, upright_sketch(43.0))?.forgives_slips() == some(false)
  expect tested(disc(), wanted, upright_sketch(40.0))?.forgives_slips() == some(true)
}
