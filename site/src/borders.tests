import ./lane
import ./samples { at }

// A ray from a point inside a polygon crosses its border an odd number of times.
fn is_inside(point: Vector, polygon: [Vector]) -> Bool {
  var crossings = 0
  for index, a in polygon {
    b = polygon[(index + 1) % polygon.size]
    if (a.y > point.y) == (b.y > point.y) { continue }
    if point.x < a.x + (b.x - a.x) * (point.y - a.y) / (b.y - a.y) { crossings += 1 }
  }

  crossings % 2 == 1
}

test "each grain and nut is drawn in the piece that it's weighed with, and not in the other" {
  for number in 1..=lane.feud_count {
    made = lane.open(number).puzzle
    slab = made.slab
    broken = pieces.snap(slab, made.answer.scratch, made.answer.turn) else panic("it should snap")
    for side in Side.all {
      (own, other) = (border(slab, broken, side), border(slab, broken, side.other()))
      for grain in broken.pieces.on(side).grains {
        center = slab.mosaic.grains[grain].center

        // A border cuts the rim's curves very slightly.
        if not slab.outline.covers(center, margin: 0.2) { continue }
        expect is_inside(center, own) and not is_inside(center, other)
      }
    }
  }
}

expect middle([at(10.0, 0.0), at(30.0, 0.0), at(30.0, 8.0), at(10.0, 8.0)])
  .is_within(0.01, at(20.0, 4.0))
