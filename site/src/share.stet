// What a neighbor gets: the weight of a piece, and the nuts that are in it.
import ./edge { Side }
import ./slab { Grain, NutKind, Weight }

pub data Share { weight: Weight = 0, nuts: List<NutKind> = [] }

pub fn Share.count(self, kind: NutKind) -> Int { @nuts.count(nut => nut == kind) }

pub fn Share.add(edit self, grain: Grain) {
  @weight += grain.weight
  if grain.nut is some(kind) { @nuts.push(kind) }
}

// One thing for each side of the table's edge.
pub data Both<T> { on_table: T, overhang: T }

pub fn Both.on<T>(self, side: Side) -> read T {
  if side == :on_table { @on_table } else { @overhang }
}
