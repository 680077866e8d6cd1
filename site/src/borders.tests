import random
import ./edge { Turn }
import ./lane
import ./recipe { Shape }
import ./samples { at, crowded_slab, scribble }
import ./scratch { Scratch }
import ./slab { Nut }

// A ray from a point inside a polygon crosses its border an odd number of times.
fn is_inside(point: Vector, polygon: [Vector]) -> Bool {
  var crossings = 0
  for index, a in polygon {
    b = polygon[(index + 1) % polygon.size]
    if (a.y > point.y) == (b.y > point.y) { continue }
    if point.x < a.x + (b.x - a.x) * (point.y - a.y) / (b.y - a.y) { crossings += 1 }
  }

  crossings % 2 == 1
}

// No nut is painted outside this oval.
fn footprint(nut: Nut) -> List<Vector> {
  List.filled_by(40, step => {
    around = Vector.polar(1.0, F64(step) * tau / 40.0)
    nut.center + at(nut.kind.length * around.x, nut.kind.width * around.y).turned(nut.tilt)
  })
}

fn expect_drawn_as_weighed(slab: Slab, made: Scratch, turn: Turn) {
  broken = pieces.snap(slab, made, turn) else panic("it should snap")
  for side in Side.all {
    (own, other) = (border(slab, broken, side), border(slab, broken, side.other()))
    for grain in broken.pieces.on(side).grains {
      center = slab.mosaic.grains[grain].center
      expect not is_inside(center, other)

      // A border cuts the rim's curves very slightly.
      expect is_inside(center, own) or not slab.outline.covers(center, margin: 0.2)

      if slab.nuts.get(grain) is some(nut) {
        expect footprint(nut).all(point => is_inside(point, own) and not is_inside(point, other))
      }
    }
  }
}

test "each grain and whole nut is drawn in the piece that it's weighed with, and not in the other" {
  for number in 1..=lane.feud_count {
    made = lane.open(number).puzzle
    expect_drawn_as_weighed(made.slab, made.answer.scratch, made.answer.turn)
  }
}

test "a player's scribbles on the lane's slabs are drawn as they're weighed, at every angle" {
  set_time_limit(2m)
  var rng = random.new(1)
  for number in 1..=lane.feud_count {
    slab = lane.open(number).puzzle.slab
    for turn in 0..edge.notch_count {
      expect_drawn_as_weighed(slab, scribble(slab, turn, edit rng), turn)
    }
  }
}

test "any scribbled slab is drawn as it's weighed" (seed: u16, shape: Shape, turn: Turn) {
  set_time_limit(2m)
  var rng = random.new(seed)
  slab = crowded_slab(seed, shape)
  expect_drawn_as_weighed(slab, scribble(slab, turn, edit rng), turn)
}

expect middle([at(10.0, 0.0), at(30.0, 0.0), at(30.0, 8.0), at(10.0, 8.0)])
  .is_within(0.01, at(20.0, 4.0))
