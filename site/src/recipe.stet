// Pours slabs. A recipe always gives the same one.
import math { tau }
import random { Rng }
import ./slab { Bubble, Nut, NutKind, Outline, Slab, Wave, max_radius }
import ./vector { Vector }

// Each column is the height of a wave in the outline, with one to four crests in a turn.
pub table Shape | lopsided: F64 | long: F64 | three_cornered: F64 | square: F64 {
  round         | 0.0           | 0.02      | 0.0                 | 0.0
  egg           | 0.16          | 0.08      | 0.0                 | 0.0
  tray          | 0.04          | 0.11      | 0.0                 | -0.07
  pear          | 0.12          | 0.1       | 0.08                | 0.0
  triangle      | 0.06          | 0.0       | 0.11                | 0.0
}

pub data Recipe {
  seed: Int,
  shape: Shape = :round,
  peanuts: u8 = 0,
  almonds: u8 = 0,
  pistachios: u8 = 0,
  bubbles: u8 = 0,
  // A trail is a line of bubbles, which can lead a crack a long way off.
  trails: u8 = 0,
}

// A nut or a bubble that finds no room in this many tries is left out.
const max_tries = 200

// There's always this much sugar between a nut and another or the rim, so that a crack can pass.
const nut_gap = 7.0

pub fn Recipe.pour(self) -> Slab {
  var rng = random.new(@seed)
  outline = pour_outline(@shape, edit rng)

  var nuts = List<Nut>()
  for (kind, count) in [
    (NutKind.almond, @almonds),
    (NutKind.peanut, @peanuts),
    (NutKind.pistachio, @pistachios),
  ] {
    for _ in 0..count { drop_nut(kind, outline, edit nuts, edit rng) }
  }

  var bubbles = List<Bubble>()
  for _ in 0..@trails { blow_bubbles(5, outline, nuts, edit bubbles, edit rng) }
  for _ in 0..@bubbles { blow_bubbles(1, outline, nuts, edit bubbles, edit rng) }

  Slab(outline, nuts, bubbles)
}

fn pour_outline(shape: Shape, edit rng: Rng) -> Outline {
  facing = rng.float() * tau
  var waves = List<Wave>()
  for index, height in [shape.lopsided, shape.long, shape.three_cornered, shape.square] {
    waves.push(Wave { per_turn: index + 1, height, phase: F64(index + 1) * facing })
  }

  // Ripples make it look poured.
  for per_turn in [5, 7, 11] {
    waves.push(Wave { per_turn, height: 0.08 / F64(per_turn), phase: rng.float() * tau })
  }

  unit = Outline { radius: 1.0, waves }
  var widest = 0.0
  for degree in 0..360 {
    widest = max(widest, unit.radius_at(F64(degree) * tau / 360.0))
  }

  Outline { ..unit, radius: (max_radius - 0.1) / widest }
}

fn random_point(edit rng: Rng) -> Vector {
  Vector.polar(max_radius * rng.float().sqrt(), rng.float() * tau)
}

fn drop_nut(kind: NutKind, outline: Outline, edit nuts: List<Nut>, edit rng: Rng) {
  for _ in 0..max_tries {
    center = random_point(edit rng)
    room = kind.length + nut_gap
    if not outline.covers(center, margin: room + 1.0) { continue }
    if nuts.any(other => center.is_within(room + other.kind.length, other.center)) { continue }
    nut = Nut { kind, center, tilt: rng.float() * tau }

    // Where the rim slants, it comes nearer than it is straight out from the pivot.
    if outline.points().any(point => nut.covers(point, margin: nut_gap)) { continue }
    nuts.push(nut)
    return
  }
}

// Adds a line of bubbles that touches nothing else.
fn blow_bubbles(
  count: Int,
  outline: Outline,
  nuts: [Nut],
  edit bubbles: List<Bubble>,
  edit rng: Rng,
) {
  for _ in 0..max_tries {
    line = bubble_line(count, edit rng)
    if line.all(bubble => has_room(bubble, outline, nuts, bubbles)) {
      bubbles.extend(line)
      return
    }
  }
}

fn bubble_line(count: Int, edit rng: Rng) -> List<Bubble> {
  var line = List<Bubble>(), front = random_point(edit rng), heading = rng.float() * tau
  for _ in 0..count {
    radius = 3.2 + 2.6 * rng.float()
    line.push(Bubble { center: front + Vector.polar(radius, heading), radius })
    front += Vector.polar(2.0 * radius + 0.8, heading)
    heading += 0.9 * (rng.float() - 0.5)
  }

  line
}

fn has_room(bubble: Bubble, outline: Outline, nuts: [Nut], others: [Bubble]) -> Bool {
  room = bubble.radius + 3.0
  outline.covers(bubble.center, margin: room + 2.0)
    and not nuts.any(nut => nut.covers(bubble.center, margin: room))
    and not others.any(other => bubble.center.is_within(room + other.radius, other.center))
}
