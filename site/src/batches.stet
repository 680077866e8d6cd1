// Fresh batches never run out. Each is made backward: a slab is scratched and snapped, and the
// neighbors then ask for what came of it. The same number always gives the same batch.
import random { Rng }
import ./edge { Side, Turn }
import ./feud { Feud, Speech, Story }
import ./neighbors { Neighbor }
import ./pieces
import ./puzzle { Puzzle, Sketch }
import ./recipe { Recipe, Shape }
import ./scratch { Scratch }
import ./share { Both, Share }
import ./slab { NutKind, Slab }
import ./vector { Vector }
import ./wishes { Wish, Wishes }

const allowance = 90
const tries_per_slab = 40

// The weight that's asked for is within this many grams of the answer's.
const leeway = 4

// These are complaints, each with its apology.
const quarrels = [
  ("Somebody’s bins were on my side again.", "They are only bins."),
  ("I was not invited to the street party.", "I’ll host the next one."),
  ("That leaf blower has no off switch.", "It does make the path look nice."),
  ("My parcel was opened and taped up again.", "The slippers suit you better anyway."),
  ("Their ivy has come in through my window.", "I have named it Clive."),
  ("I waved. They did not wave.", "Perhaps the sun was in your eyes."),
  ("I know who is using my wifi.", "The password is “truce”."),
  ("That shed is four inches too tall.", "It keeps the wind off my roses."),
]

pub fn open(batch: Int) -> Feud {
  claim result.puzzle.forgives_slips()

  var rng = random.new(batch)
  story = tell_story(batch, edit rng)
  loop {
    if invent(random_recipe(edit rng).pour(), edit rng) is some(made) {
      return Feud { story, puzzle: made }
    }
  }
}

fn tell_story(batch: Int, edit rng: Rng) -> Story {
  (people, lines) = (rng.sample(Neighbor.all, 2), rng.sample(quarrels, 2))
  speeches =
    [0, 1].map(i => Speech { neighbor: people[i], complaint: lines[i].0, apology: lines[i].1 })
  Story {
    title: "Fresh Batch No. {batch}",
    tip: "There’s always another quarrel. No angle will settle this one without a scratch.",
    speeches: Both { on_table: speeches[0], overhang: speeches[1] },
  }
}

fn random_recipe(edit rng: Rng) -> Recipe {
  Recipe {
    seed: rng.below(1_000_000),
    shape: Shape.all[rng.below(Shape.all.size)],
    peanuts: u8(4 + rng.below(3)),
    almonds: u8(2 + rng.below(2)),
    pistachios: u8(2 + rng.below(3)),
    bubbles: u8(2 + rng.below(4)),
    trails: u8(rng.below(2)),
  }
}

// Looks for wishes that even a shaky scratch can grant, and that no angle grants by itself.
fn invent(slab: Slab, edit rng: Rng) -> Puzzle? {
  var unscratched = List<Both<Share>>()
  for turn in 0..edge.notch_count {
    unscratched.push((try pieces.snap(slab, Scratch(0), turn)).shares())
  }

  for _ in 0..tries_per_slab {
    turn = 1 + rng.below(edge.notch_count - 1)
    stroke = random_bow(turn, edit rng)
    broken = pieces.snap(slab, scratch.traced(stroke, allowance, slab), turn)
      else panic("a scratch closes no way across")
    wanted = wish_for(broken.shares(), edit rng) else continue
    if unscratched.any(plain => wishes.is_peace(wanted, plain)) { continue }
    made = puzzle.tested(copy slab, wanted, Sketch { stroke, allowance, turn })
      else panic("the neighbors wish for what this stroke gives them")
    if made.forgives_slips() { return made }
  }

  none
}

// A stroke that bows out from the edge and comes back.
fn random_bow(turn: Turn, edit rng: Rng) -> List<Vector> {
  top = -80.0 + 100.0 * rng.float()
  depth = (if rng.chance(0.5) { 1.0 } else { -1.0 }) * (16.0 + 16.0 * rng.float())
  [(0.3, 0.0), (1.0, 20.0), (1.0, 42.0), (0.3, 62.0)].map(((out, down)) => {
    Vector { x: out * depth, y: top + down }.turned(-edge.radians(turn))
  })
}

// One neighbor cares about the weight, and they each care about different nuts.
fn wish_for(shares: Both<Share>, edit rng: Rng) -> Wishes? {
  kinds = rng.sample(NutKind.all, 3)
  weigher = if rng.chance(0.5) { Side.on_table } else { Side.overhang }
  grams = (shares.on(weigher).weight + 5) / 10
  weight = Wish.between(try Size.of(grams - leeway), try Size.of(grams + leeway))
  first: List<Wish> = [weight, try nut_wish(shares, weigher, kinds[0])]
  second: List<Wish> = [
    try nut_wish(shares, weigher.other(), kinds[1]),
    try nut_wish(shares, weigher.other(), kinds[2]),
  ]
  if weigher == :on_table {
    Both { on_table: first, overhang: second }
  } else {
    Both { on_table: second, overhang: first }
  }
}

// Returns none if the slab has no nuts of this kind.
fn nut_wish(shares: Both<Share>, side: Side, kind: NutKind) -> Wish? {
  match (shares.on(side).count(kind), shares.on(side.other()).count(kind)) {
    (0, 0) => none
    (0, _) => :none_of(kind)
    (_, 0) => :all_of(kind)
    (count, _) => :exactly(Size(count), kind)
  }
}
