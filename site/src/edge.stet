// The table's edge runs from the top of the screen to the bottom, with the table on its left.
import math { tau }
import ./vector { Vector }

pub const degrees_per_notch = 5
pub const notch_count = 360 / degrees_per_notch

// How many notches the slab has been turned clockwise.
pub type Turn = Int where 0 <= it < notch_count

pub fn wrap(notches: Int) -> Turn { notches.floor_mod(notch_count) }
pub fn radians(notches: Int) -> F64 { F64(notches) * tau / F64(notch_count) }

pub fn nearest(angle: F64) -> Turn {
  wrap((shortest(angle) / radians(1)).round().to_int_clamped(-notch_count, notch_count))
}

// The same angle, as no more than half a turn either way.
pub fn shortest(angle: F64) -> F64 { angle - tau * (angle / tau).round() }

pub type Side = on_table | overhang

pub fn Side.other(self) -> Side {
  claim result != self

  if self == :on_table { :overhang } else { :on_table }
}

// The edge as the slab sees it. `outward` points away from the table, and `forward` down the edge.
pub data Edge { outward: Vector, forward: Vector }

pub fn Edge.new(turn: Turn) -> Edge {
  outward = Vector.polar(1.0, -radians(turn))
  Edge { outward, forward: Vector { x: -outward.y, y: outward.x } }
}

// How far a point overhangs the edge, in tenths of a millimeter. It's negative over the table.
pub fn Edge.overhang(self, point: Vector) -> Int { tenths(point.dot(@outward)) }

// How far a point is down the edge from the pivot, in tenths of a millimeter.
pub fn Edge.along(self, point: Vector) -> Int { tenths(point.dot(@forward)) }

pub const max_tenths = 99_999

// Whole rows of seams lie halfway between two tenths, such as 1.65 mm from the edge. The nudge
// sends them all outward, where a float's last digits would send each its own way.
fn tenths(millimeters: F64) -> Int {
  nudge = if millimeters < 0.0 { -0.001 } else { 0.001 }
  (millimeters * 10.0 + nudge).round().to_int_clamped(-max_tenths, max_tenths)
}

expect [1.649, 1.6499998, 1.6500001, -1.6499998].map(distance => tenths(distance))
  == [16, 17, 17, -17]

test "a quarter turn brings the top of the slab out over the edge" {
  top = Vector { y: -30.0 }
  expect (Edge(0).overhang(top), Edge(0).along(top)) == (0, -300)
  expect (Edge(18).overhang(top), Edge(18).along(top)) == (300, 0)
}

expect wrap(-1) == 71 and wrap(72) == 0
expect [0.04, 0.05, -0.09, 3.0 * tau + 0.18].map(angle => nearest(angle)) == [0, 1, 71, 2]
