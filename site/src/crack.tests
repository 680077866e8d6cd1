import random
import ./lane
import ./samples { at, disc, nut }
import ./scratch { traced }
import ./slab { Bubble, Nut, Outline }
import ./vector { Vector }

fn path(slab: Slab, points: [Vector] = [], turn: edge.Turn = 0) -> List<Vector> {
  steps = find(slab, traced(points, 200, slab), Edge(turn)) else panic("a disc can be crossed")
  steps.map(step => slab.mosaic.seams[step.tag].middle)
}

fn passes(points: [Vector], place: Vector) -> Bool {
  points.any(point => point.is_within(3.0, place))
}

test "plain sugar cracks along the edge, from top to bottom" {
  points = path(disc())
  expect points.all(point => point.x.abs() < 3.0)
  expect points[0].y < -76.0 and points[points.size - 1].y > 76.0
}

test "plain sugar has no hidden grain, so it cracks along the edge however it's turned" {
  slab = disc()
  for turn in 0..edge.notch_count {
    points = path(slab, turn: turn).map(point => point.turned(edge.radians(turn)))
    expect points.all(point => point.x.abs() < 4.0) and points[0].y < -76.0
  }
}

test "the crack swerves around a nut, on the side that's nearer" {
  almond = nut(:almond, -4.0, 0.0)
  points = path(disc(nuts: [almond]))
  expect not points.any(point => almond.covers(point))
  expect passes(points, at(9.0, 0.0))
}

test "a scratch leads the crack the long way around a nut" {
  slab = disc(nuts: [nut(:almond, -4.0, 0.0)])
  points = path(slab, [at(0.0, -25.0), at(-22.0, -6.0), at(-22.0, 6.0), at(0.0, 25.0)])
  expect passes(points, at(-22.0, 0.0))
}

test "the crack ignores a scratch that's not worth the detour" {
  expect path(disc(), [at(35.0, -8.0), at(35.0, 8.0)]) == path(disc())
}

test "how the honeycomb lies can decide whether a scratch is worth the detour" {
  for (turn, is_followed) in [(0, true), (6, false)] {
    stroke = [at(15.0, -10.0), at(15.0, 10.0)].map(point => point.turned(-edge.radians(turn)))
    expect passes(path(disc(), stroke, turn: edge.wrap(turn)), (stroke[0] + stroke[1]) / 2.0)
      == is_followed
  }
}

test "the crack follows a long scratch, but only within reach of the edge" {
  expect path(disc(), [at(39.0, -80.0), at(39.0, 80.0)]).all(point => point.x > 36.0)
  expect path(disc(), [at(46.0, -80.0), at(46.0, 80.0)]) == path(disc())
}

test "the crack goes out of its way for a trail of bubbles" {
  bubbles = [-20.0, -10.0, 0.0, 10.0, 20.0].map(y => Bubble { center: at(15.0, y), radius: 4.6 })
  points = path(disc(bubbles: bubbles))
  expect bubbles.all(bubble => points.any(point => bubble.covers(point)))
}

test "a slab with no seams can't crack" {
  solid = Slab(Outline { radius: 2.0, waves: [] }, [], [])
  expect solid.mosaic.grains.size == 1 and solid.mosaic.seams.is_empty()
  expect find(solid, Scratch(0), Edge(0)) is none
}

test "a seam's cost goes by its length, its material and its distance from the edge" {
  plain = Seam {
    from: 0,
    to: 1,
    middle: at(20.0, 0.0),
    length: 10,
    right: 0,
    left: 1,
    is_in_bubble: false,
  }

  groove = traced([at(10.0, 0.0), at(30.0, 0.0)], 60, disc())
  expect seam_cost(plain, Scratch(0), Edge(18)) == 25_000
  expect seam_cost(plain, Scratch(0), Edge(0)) == 45_000
  expect seam_cost(plain, Scratch(0), Edge(36)) == 45_000
  expect seam_cost(plain, groove, Edge(0)) == 9000
  expect seam_cost(Seam { ..plain, is_in_bubble: true }, groove, Edge(0)) == 4500
}

// The crack as it's seen on the screen, through a disc with these almonds, which are given as
// they're seen too.
fn seen_path(almonds: [Vector], turn: edge.Turn) -> List<Vector> {
  angle = edge.radians(turn)
  nuts = almonds.map(place => Nut { kind: :almond, center: place.turned(-angle), tilt: -angle })
  path(disc(nuts: nuts), turn: turn).map(point => point.turned(angle))
}

// The honeycomb is the same on both sides of the edge at every 30°, so there the ways around a nut
// on the edge cost exactly the same.
test "a tie around a nut is settled toward the table" {
  for turn in 0..edge.notch_count by 6 {
    beside = seen_path([at(0.0, 0.0)], turn).filter(point => point.y.abs() < 2.0)
    expect beside.size > 0 and beside.all(point => point.x < -10.0)
  }
}

test "a nut that's a little toward the table is no tie, and stays on it" {
  for turn in 0..edge.notch_count by 6 {
    beside = seen_path([at(-4.0, 0.0)], turn).filter(point => point.y.abs() < 2.0)
    expect beside.size > 0 and beside.all(point => point.x > 5.0)
  }
}

// A turn of 60° leaves the honeycomb as it was, but with every seam and corner renumbered. No
// almond is right on the pivot, where its tip would be on a hexagon's center and either could win.
test "slabs that look the same on the screen crack the same" {
  var rng = random.new(1), layouts: List<List<Vector>> = [[], [at(0.0, 0.1)]]
  for _ in 0..4 {
    layouts.push([-50.0, -17.0, 17.0, 50.0].map(y => at(20.0 * rng.float() - 10.0, y)))
  }

  for almonds in layouts {
    paths = List.filled_by(edge.notch_count, turn => seen_path(almonds, edge.wrap(turn)))
    for turn, first in paths {
      second = paths[edge.wrap(turn + 12)]
      expect first.size == second.size
      for index, point in first { expect point.is_within(0.001, second[index]) }
    }
  }
}

test "no two seams have the same rank, so the rule for ties leaves nothing to choose" {
  for number in [5, 9, 12] {
    seams = lane.open(number).puzzle.slab.mosaic.seams
    for turn in 0..edge.notch_count {
      expect Set.of(seams.map(seam => rank(seam, Edge(turn)))).size == seams.size
    }
  }
}
