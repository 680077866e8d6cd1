import ./recipe { Recipe, Shape }
import ./samples { at, disc, nut }
import ./scratch { traced }
import ./slab { Nut, Outline, Wave }
import ./vector { Vector }

fn shares(slab: Slab, turn: Turn, points: [Vector] = []) -> Both<Share> {
  (snap(slab, traced(points, 200, slab), turn) else panic("a disc can be crossed")).shares()
}

fn nutty_disc() -> Slab {
  disc(nuts: [nut(:almond, -50.0, 0.0), nut(:peanut, -14.0, 30.0), nut(:pistachio, 40.0, -30.0)])
}

test "the left piece stays on the table, and a half turn swaps the pieces" {
  upright = shares(nutty_disc(), 0)
  expect upright.on_table.nuts == [:almond, :peanut] and upright.overhang.nuts == [:pistachio]

  // The disc covers 20,106 square millimeters, so half of it weighs about 80 g.
  expect 780 <= upright.on_table.weight <= 820 and 780 <= upright.overhang.weight <= 820

  turned = shares(nutty_disc(), 36)
  expect turned.on_table.nuts == [:pistachio] and turned.overhang.nuts == [:almond, :peanut]
}

test "a scratch around a nut hands it to the other side" {
  result = shares(nutty_disc(), 0, [at(0.0, 5.0), at(-28.0, 24.0), at(-28.0, 36.0), at(0.0, 55.0)])
  expect result.on_table.nuts == [:almond] and result.overhang.nuts == [:peanut, :pistachio]
}

test "at any angle, a lone nut that's 2 mm to one side of the edge goes to that side" {
  for kind in NutKind.all {
    for turn in 0..edge.notch_count {
      angle = edge.radians(turn)
      for (x, side) in [(-2.0, edge.Side.on_table), (2.0, edge.Side.overhang)] {
        center = at(x, F64(turn) - 36.0).turned(-angle)
        expect shares(disc(nuts: [Nut { kind, center, tilt: 0.0 }]), turn).on(side).nuts == [kind]
      }
    }
  }
}

// How many grains can be reached from the first of these, without leaving them.
fn joined_count(mosaic: Mosaic, grains: [Size]) -> Int {
  members = Set.of(grains)
  var neighbors = List.filled(mosaic.grains.size, List<Size>())
  for seam in mosaic.seams {
    neighbors[seam.left].push(seam.right)
    neighbors[seam.right].push(seam.left)
  }

  var seen = Set<Size>(), waiting: List<Size> = [grains[0]]
  while waiting.pop() is some(grain) {
    if seen.has(grain) or not members.has(grain) { continue }
    seen.add(grain)
    waiting.extend(neighbors[grain])
  }

  seen.size
}

test "any slab breaks into two whole pieces, one on each side of the crack" (
  seed: u16,
  shape: Shape,
  turn: Turn,
  stroke: List<(i8, i8)>,
) {
  slab = Recipe { seed, shape, peanuts: 6, almonds: 4, pistachios: 4, bubbles: 6, trails: 2 }.pour()
  scratch = traced(stroke.map(((x, y)) => at(F64(x), F64(y))), 150, slab)
  broken = snap(slab, scratch, turn) else panic("every poured slab can be crossed")

  held = Set.of(broken.pieces.on_table.grains)
  for step in broken.crack {
    seam = slab.mosaic.seams[step.tag]
    expect held.has(seam.left) != held.has(seam.right)
  }

  for piece in [broken.pieces.on_table, broken.pieces.overhang] {
    expect joined_count(slab.mosaic, piece.grains) == piece.grains.size
  }

  for number, grain in slab.mosaic.grains {
    overhang = Edge(turn).overhang(grain.center)
    if overhang.abs() > 450 { expect held.has(number) == (overhang < 0) }
  }
}

test "a straight cut of an egg is heavier on the side of its long end" {
  outline = Outline { radius: 70.0, waves: [Wave { per_turn: 1, height: 0.2 }] }
  egg = Slab(outline, [], [])

  // By integration, the right half covers 9,811 square millimeters, and the left 5,891.
  cut = straight_cut(egg, 0)
  expect (cut.overhang - 780).abs() < 10 and (cut.on_table - 468).abs() < 10
  expect (straight_cut(egg, 36).on_table - 780).abs() < 10
}
