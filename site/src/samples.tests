// Slabs and scratches for tests.
import math { tau }
import random { Rng }
import ./edge { Turn }
import ./recipe { Recipe, Shape }
import ./scratch { Scratch }
import ./slab { Bubble, Nut, NutKind, Outline, Slab }
import ./vector { Vector }

pub fn at(x: F64, y: F64) -> Vector { Vector { x, y } }

// It lies from left to right.
pub fn nut(kind: NutKind, x: F64, y: F64) -> Nut { Nut { kind, center: at(x, y), tilt: 0.0 } }

// A stroke that goes halfway around a nut, `gap` away from it. It starts `start` radians from the
// tip.
pub fn half_ring(around: Nut, gap: F64, start: F64) -> List<Vector> {
  List.filled_by(41, step => {
    way = Vector.polar(1.0, start + F64(step) * tau / 80.0)
    local = at((around.kind.length + gap) * way.x, (around.kind.width + gap) * way.y)
    around.center + local.turned(around.tilt)
  })
}

// A circle with a radius of 80 mm, which is simple enough to work out by hand.
pub fn disc(nuts: [Nut] = [], bubbles: [Bubble] = []) -> Slab {
  Slab(Outline { radius: 80.0, waves: [] }, nuts, bubbles)
}

// It has more in it than any slab in the game.
pub fn crowded_slab(seed: Int, shape: Shape) -> Slab {
  Recipe { seed, shape, peanuts: 8, almonds: 4, pistachios: 5, bubbles: 8, trails: 3 }.pour()
}

// What a player might scratch near the edge: up to three strokes, which may be long sweeps or
// tight knots, and may run off the rim.
pub fn scribble(slab: Slab, turn: Turn, edit rng: Rng) -> Scratch {
  var made = Scratch(130)
  for _ in 0..=rng.below(3) {
    var hand = at(80.0 * rng.float() - 40.0, 200.0 * rng.float() - 100.0)
    var pin = hand.turned(-edge.radians(turn)), heading = tau * rng.float()
    (stride, wobble) = (2.5 + 14.0 * rng.float(), tau * rng.float())
    for _ in 0..=rng.below(20) {
      hand += Vector.polar(stride, heading)
      heading += wobble * (rng.float() - 0.5)
      made.drag(edit pin, hand.turned(-edge.radians(turn)), slab)
    }
  }

  made
}

// These are each 1.5 mm.
pub const unsteady_hands = [
  (1.5, 0.0), (-1.5, 0.0), (0.0, 1.5), (0.0, -1.5), (1.06066, 1.06066), (1.06066, -1.06066),
  (-1.06066, 1.06066), (-1.06066, -1.06066),
]
