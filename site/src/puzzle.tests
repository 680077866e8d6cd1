import ./samples { at, disc, nut }
import ./share { Both }

fn opposite_nuts() -> Slab {
  disc(nuts: [nut(:almond, -55.0, 0.0), nut(:peanut, 55.0, 0.0)])
}

test "a puzzle is only made if its answer works" {
  wanted: Wishes = Both { on_table: [:all_of(:almond)], overhang: [:all_of(:peanut)] }
  expect tested(opposite_nuts(), wanted, Answer { scratch: Scratch(0), turn: 0 }) is not none
  expect tested(opposite_nuts(), wanted, Answer { scratch: Scratch(0), turn: 36 }) is none
  expect is_solved_by_turning(opposite_nuts(), wanted)
}

test "a lopsided share of a disc takes a scratch" {
  wanted: Wishes = Both { on_table: [:at_least(100)], overhang: [] }
  expect not is_solved_by_turning(disc(), wanted)

  groove = scratch.traced([at(25.0, -76.0), at(25.0, 76.0)], 160, disc())
  made = tested(disc(), wanted, Answer { scratch: groove, turn: 0 }) else panic("it should work")
  expect made.blank_scratch().length_left() == 160
}
