// Slabs for tests, which are simple enough to work out by hand.
import ./honeycomb
import ./slab { Bubble, Nut, NutKind, Outline, Slab }
import ./vector { Vector }

pub fn at(x: F64, y: F64) -> Vector { Vector { x, y } }

// It lies from left to right.
pub fn nut(kind: NutKind, x: F64, y: F64) -> Nut { Nut { kind, center: at(x, y), tilt: 0.0 } }

// A circle with a radius of 80 mm.
pub fn disc(nuts: [Nut] = [], bubbles: [Bubble] = []) -> Slab {
  outline = Outline { radius: 80.0, waves: [] }
  Slab { outline, nuts, bubbles, mosaic: honeycomb.mosaic(outline, nuts, bubbles) }
}
