// The shapes of a crack and its two pieces, for drawing.
import math { tau }
import ./edge { Side }
import ./pieces { Break }
import ./routes { Link }
import ./slab { Slab }
import ./vector { Vector }

// The drawn line stays this close to the middle of every cracked seam. That's less than the
// distance to the center of a grain, so each grain is still drawn in its own piece.
const tolerance = 1.4

pub fn crack_line(slab: Slab, broken: Break) -> List<Vector> { line_along(slab, broken.crack) }

// Brittle breaks in straight facets, so the line skips some of the zigzags between grains.
pub fn line_along(slab: Slab, steps: [Link]) -> List<Vector> {
  mosaic = slab.mosaic
  middles = steps.map(step => mosaic.seams[step.tag].middle)
  var line: List<Vector> = [mosaic.corners[steps[0].from].at, middles[0]]
  var from = 0
  while from < middles.size - 1 {
    // The seam's number gives the facets uneven lengths.
    var to = min(from + 3 + steps[from].tag % 7, middles.size - 1)
    while to > from + 1 and not is_facet(slab, middles[from..to + 1]) { to -= 1 }
    line.push(middles[to])
    from = to
  }

  line.push(mosaic.corners[steps[steps.size - 1].to].at)
  line
}

// Whether one straight line can stand for these points, without clipping a nut.
fn is_facet(slab: Slab, points: [Vector]) -> Bool {
  (start, span) = (points[0], points[points.size - 1] - points[0])
  points.all(point => {
    nearest = start + span * ((point - start).dot(span) / span.dot(span)).clamp(0.0, 1.0)
    point.is_within(tolerance, nearest)
      and not slab.nuts.any(nut => nut.covers(nearest, margin: 0.3))
  })
}

// A border goes down the crack, and then back around the rim on its own side.
pub fn border(slab: Slab, broken: Break, side: Side) -> List<Vector> {
  var points = crack_line(slab, broken)
  (top, bottom) = (points[0].angle(), points[points.size - 1].angle())
  clockwise = top - bottom - tau * ((top - bottom) / tau).floor()
  sweep = if side == :on_table { clockwise } else { clockwise - tau }
  for step in 1..100 {
    points.push(slab.outline.point_at(bottom + sweep * F64(step) / 100.0))
  }

  points
}

// The average of a border's extremes, which is near enough to its middle to set it on a plate.
pub fn middle(points: [Vector]) -> Vector {
  var sum = Vector {}
  for step in 0..16 {
    direction = Vector.polar(1.0, F64(step) * tau / 16.0)
    var furthest = points[0].dot(direction)
    for point in points { furthest = max(furthest, point.dot(direction)) }
    sum += direction * furthest
  }

  sum / 8.0
}
