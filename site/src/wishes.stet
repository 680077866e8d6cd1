// What the neighbors ask for, and how they feel about what they get.
import ./edge { Side }
import ./share { Both, Share }
import ./slab { NutKind, grams }

// These weights are in whole grams, and the limits themselves are good enough.
pub type Wish =
  | between(low: Size, high: Size)
  | at_least(Size)
  | at_most(Size)
  | exactly(Size, NutKind)
  | all_of(NutKind)
  | none_of(NutKind)

pub type Wishes = Both<List<Wish>>

// This is what each wish means.
spec fn is_granted(wish: Wish, mine: Share, theirs: Share) -> Bool {
  match wish {
    :between(low, high) => low * 10 <= mine.weight <= high * 10
    :at_least(low) => mine.weight >= low * 10
    :at_most(high) => mine.weight <= high * 10
    :exactly(count, kind) => mine.count(kind) == count
    :all_of(kind) => not theirs.nuts.has(kind)
    :none_of(kind) => not mine.nuts.has(kind)
  }
}

pub spec fn is_content(wishes: Wishes, shares: Both<Share>, side: Side) -> Bool {
  every wish in wishes.on(side) { is_granted(wish, shares.on(side), shares.on(side.other())) }
}

// How far a share is over what was wished for, in tenths of a gram or in nuts. It's negative if the
// share falls short.
pub fn Wish.excess(self, shares: Both<Share>, side: Side) -> Int {
  claim (result == 0) == is_granted(self, shares.on(side), shares.on(side.other()))

  mine = shares.on(side)
  match self {
    :between(low, _) if mine.weight < low * 10 => mine.weight - low * 10
    :between(_, high) | :at_most(high) => max(mine.weight - high * 10, 0)
    :at_least(low) => min(mine.weight - low * 10, 0)
    :exactly(count, kind) => mine.count(kind) - count
    :all_of(kind) => -shares.on(side.other()).count(kind)
    :none_of(kind) => mine.count(kind)
  }
}

// The kind of nut that a wish is about, or none if it's about weight.
pub fn Wish.nut(self) -> NutKind? {
  match self {
    :exactly(_, kind) | :all_of(kind) | :none_of(kind) => kind
    else => none
  }
}

// A wrong nut rankles as much as being 12 g out.
const grievance_per_nut = 120

pub fn grievance(wishes: Wishes, shares: Both<Share>, side: Side) -> Int {
  claim result >= 0 and (result == 0) == is_content(wishes, shares, side)

  var total = 0
  for wish in wishes.on(side) {
    total += wish.excess(shares, side).abs()
      * (if wish.nut() is none { 1 } else { grievance_per_nut })
  }

  total
}

pub fn is_peace(wishes: Wishes, shares: Both<Share>) -> Bool {
  claim result == (is_content(wishes, shares, :on_table) and is_content(wishes, shares, :overhang))

  grievance(wishes, shares, :on_table) == 0 and grievance(wishes, shares, :overhang) == 0
}

// From 0, the scowl that a neighbor arrives with, to a full smile.
pub type Mood = Int where 0 <= it <= 100
pub const delighted = 100

// Any piece softens a scowl a little, but even a near miss is plainly short of a smile.
pub fn mood(grievance: Int) -> Mood {
  require grievance >= 0
  claim if grievance == 0 { result == delighted } else { 0 < result <= 70 }

  if grievance == 0 { delighted } else { 5 + 65 * 150 / (150 + grievance) }
}

pub proof fn a_closer_share_is_never_liked_less(closer: Size, further: Size) {
  require closer <= further
  claim mood(closer) >= mood(further)
}

pub fn Wish.wording(self) -> Text {
  match self {
    :between(low, high) => "{low} to {high} g"
    :at_least(low) => "At least {low} g"
    :at_most(high) => "At most {high} g"
    :exactly(count, kind) => "Exactly {count.with_noun(kind.name, kind.plural)}"
    :all_of(kind) => "All the {kind.plural}"
    :none_of(kind) => "No {kind.plural}"
  }
}

pub fn Wish.verdict(self, shares: Both<Share>, side: Side) -> Text {
  excess = @excess(shares, side)
  if excess == 0 { return "Just right" }
  if @nut() is none {
    return "{grams(excess.abs())} too {if excess > 0 { "heavy" } else { "light" }}"
  }

  "{excess.abs()} too {if excess > 0 { "many" } else { "few" }}"
}
