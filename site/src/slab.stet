// A slab of brittle is a mosaic of grains. It can only break along the seams between them.
// Its points are measured from the pivot, which always rests on the table's edge.
import math { tau }
import ./honeycomb
import ./vector { Vector }

// A nut's length and width are measured from its center.
pub table NutKind | plural: Str  | length: F64 | width: F64 {
  peanut          | "peanuts"    | 9.5         | 6.0
  almond          | "almonds"    | 11.0        | 6.2
  pistachio       | "pistachios" | 7.6         | 5.6
}

pub data Nut { kind: NutKind, center: Vector, tilt: F64 }
pub data Bubble { center: Vector, radius: F64 }

// Weights are in tenths of a gram, so that they add up exactly.
pub type Weight = Int

// A whole nut is one large grain. It has no seams inside it, so no crack can go through it.
pub data Grain { center: Vector, weight: Weight, nut: NutKind? = none }

pub data Corner { at: Vector, is_on_rim: Bool = false }

// In tenths of a millimeter.
pub type Length = Int where it >= 1

// A seam joins two corners. Going from one to the other, it has a grain on each side.
pub data Seam {
  from: Size,
  to: Size,
  middle: Vector,
  length: Length,
  right: Size,
  left: Size,
  is_in_bubble: Bool,
}

pub data Mosaic { grains: List<Grain>, corners: List<Corner>, seams: List<Seam> }
  where seams.all(seam => max(seam.from, seam.to) < corners.size)
    and seams.all(seam => max(seam.left, seam.right) < grains.size)

// The outline is a circle with waves in it.
pub data Wave { per_turn: Int, height: F64, phase: F64 = 0.0 }
pub data Outline { radius: F64, waves: List<Wave> }

pub type Slab {
  pub readonly outline: Outline,
  pub readonly nuts: List<Nut>,
  pub readonly bubbles: List<Bubble>,
  pub readonly mosaic: Mosaic,
}
  // The nuts and the bubbles are what's painted, and the mosaic is what cracks. They always agree.
  claim has_nuts(@mosaic.grains, @nuts)
  claim has_bubbles(@mosaic.seams, @bubbles)

pub fn Slab.new(take outline: Outline, take nuts: List<Nut>, take bubbles: List<Bubble>) -> Slab {
  mosaic = honeycomb.mosaic(outline, nuts, bubbles)
  Slab { outline, nuts, bubbles, mosaic }
}

// Each nut is the grain that has its number, and no other grain is a nut.
pub spec fn has_nuts(grains: [Grain], nuts: [Nut]) -> Bool {
  nuts.size <= grains.size and every number, grain in grains {
    grain.nut == (if number < nuts.size { some(nuts[number].kind) } else { none })
  }
}

pub proof fn nuts_count_the_same(grains: [Grain], nuts: [Nut], kind: NutKind) {
  require has_nuts(grains, nuts)
  claim grains.count(grain => grain.nut == some(kind)) == nuts.count(nut => nut.kind == kind)

  if nuts.size > 0 { nuts_count_the_same(grains[1..], nuts[1..], kind) }
}

pub spec fn has_bubbles(seams: [Seam], bubbles: [Bubble]) -> Bool {
  every seam in seams {
    seam.is_in_bubble == any bubble in bubbles { bubble.covers(seam.middle) }
  }
}

// No part of a slab is further from its pivot than this.
pub const max_radius = 100.0

pub fn Outline.radius_at(self, angle: F64) -> F64 {
  var scale = 1.0
  for wave in @waves {
    scale += wave.height * (F64(wave.per_turn) * angle + wave.phase).cos()
  }

  @radius * scale
}

pub fn Outline.point_at(self, angle: F64) -> Vector { Vector.polar(@radius_at(angle), angle) }

// A float's last digits could put a point of the rim itself off the slab.
pub fn Outline.just_inside(self, angle: F64) -> Vector {
  Vector.polar(@radius_at(angle) - 0.001, angle)
}

// These go clockwise around the whole rim.
pub fn Outline.points(self) -> List<Vector> {
  List.filled_by(180, step => @point_at(F64(step) * tau / 180.0))
}

// Whether a point is at least `margin` in from the rim.
pub fn Outline.covers(self, point: Vector, margin: F64 = 0.0) -> Bool {
  point.length() + margin <= @radius_at(point.angle())
}

// Whether a point is on the nut, or within about `margin` of it.
pub fn Nut.covers(self, point: Vector, margin: F64 = 0.0) -> Bool {
  point.is_within(@kind.length + margin, @center) and @part_way_out(point, margin) <= 1.0
}

// Moves a point straight out from the nut's center, until it's about `margin` from the nut.
pub fn Nut.pushed_aside(self, point: Vector, margin: F64) -> Vector {
  @center + (point - @center) / @part_way_out(point, margin)
}

// This goes from 0 at the nut's center to 1 at about `margin` outside it.
fn Nut.part_way_out(self, point: Vector, margin: F64) -> F64 {
  local = (point - @center).turned(-@tilt)
  Vector { x: local.x / (@kind.length + margin), y: local.y / (@kind.width + margin) }.length()
}

pub fn Bubble.covers(self, point: Vector) -> Bool { point.is_within(@radius, @center) }

pub fn grams(weight: Weight) -> Text { "{weight / 10}.{weight % 10} g" }

expect grams(1204) == "120.4 g" and grams(7) == "0.7 g"
