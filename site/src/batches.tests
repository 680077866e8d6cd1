test "any batch has an answer that works, and can't be settled by turning alone" {
  set_time_limit(120s)
  for batch in 1..=30 {
    made = open(batch).puzzle
    expect puzzle.makes_peace(made.slab, made.wishes, made.answer)
    expect not puzzle.is_solved_by_turning(made.slab, made.wishes)
  }
}

test "a batch is the same each time, and is between two different neighbors" {
  expect open(7) == open(7) and open(7).puzzle.slab != open(8).puzzle.slab
  expect open(7).story.parties.on_table.neighbor != open(7).story.parties.overhang.neighbor
}
