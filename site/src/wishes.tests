const shares = Both {
  on_table: Share { weight: 1004, nuts: [:peanut, :almond, :peanut] },
  overhang: Share { weight: 900, nuts: [:peanut, :pistachio] },
}

fn judged(wish: Wish, side: Side) -> Text { "{wish.wording()}: {wish.verdict(shares, side)}" }

expect judged(:between(96, 100), :on_table) == "96 to 100 g: 0.4 g too heavy"
expect judged(:between(96, 100), :overhang) == "96 to 100 g: 6.0 g too light"
expect judged(:between(90, 90), :overhang) == "90 to 90 g: Just right"
expect judged(:at_least(101), :on_table) == "At least 101 g: 0.6 g too light"
expect judged(:at_most(90), :overhang) == "At most 90 g: Just right"
expect judged(:exactly(1, :peanut), :on_table) == "Exactly 1 peanut: 1 too many"
expect judged(:exactly(3, :peanut), :overhang) == "Exactly 3 peanuts: 2 too few"
expect judged(:all_of(:almond), :on_table) == "All the almonds: Just right"
expect judged(:all_of(:peanut), :overhang) == "All the peanuts: 2 too few"
expect judged(:none_of(:pistachio), :overhang) == "No pistachios: 1 too many"

test "it takes both neighbors to make peace" {
  wishes: Wishes = Both { on_table: [:at_most(100), :none_of(:almond)], overhang: [:at_least(90)] }
  expect grievance(wishes, shares, :on_table) == 4 + 120
  expect grievance(wishes, shares, :overhang) == 0
  expect not is_peace(wishes, shares)
  expect is_peace(Both { ..wishes, on_table: [:exactly(2, :peanut)] }, shares)
}

expect [0, 1, 150, 100_000].map(amount => mood(amount)) == [100, 69, 37, 5]
