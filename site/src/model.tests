// A plain model of "How a slab cracks" in README.md. It works from what a player sees on the
// screen, and takes nothing from the mosaic but where its corners are and which of them are joined.
// Keep it apart from crack.stet and edge.stet, so that one slip can't change both.
import math { pi }
import random
import ./crack
import ./edge { Edge, Turn }
import ./recipe { Shape }
import ./samples { at, crowded_slab, scribble }
import ./scratch { Scratch }
import ./slab { Slab }
import ./vector { Vector }

// A way on from a corner. `right` and `down` place the middle of its seam, in tenths of a
// millimeter.
data Way { seam: Int, to: Int, cost: Int, right: Int, down: Int }

fn on_screen(point: Vector, turn: Turn) -> Vector {
  angle = F64(5 * turn) * pi / 180.0
  at(point.x * angle.cos() - point.y * angle.sin(), point.x * angle.sin() + point.y * angle.cos())
}

fn in_tenths(millimeters: F64) -> Int {
  size = (millimeters.abs() * 10.0 + 0.501).floor().to_int() else panic("a slab is finite")
  if millimeters < 0.0 { -size } else { size }
}

fn toughness(place: Vector, slab: Slab, nicks: [Vector]) -> Int {
  if slab.bubbles.any(bubble => (place - bubble.center).length() <= bubble.radius) { return 1 }
  if nicks.any(nick => (place - nick).length() <= 2.4) { 2 } else { 10 }
}

fn ways_on(slab: Slab, nicks: [Vector], turn: Turn) -> List<List<Way>> {
  var ways = List.filled(slab.mosaic.corners.size, List<Way>())
  for number, seam in slab.mosaic.seams {
    (start, end) = (slab.mosaic.corners[seam.from].at, slab.mosaic.corners[seam.to].at)
    middle = (start + end) / 2.0
    (right, down) = (in_tenths(on_screen(middle, turn).x), in_tenths(on_screen(middle, turn).y))
    if right.abs() > 420 { continue }
    length = max(((end - start).length() * 10.0).round().to_int() else 0, 1)
    cost = length * toughness(middle, slab, nicks) * (250 + right.abs())
    ways[seam.from].push(Way { seam: number, to: seam.to, cost, right, down })
    ways[seam.to].push(Way { seam: number, to: seam.from, cost, right, down })
  }

  ways
}

// What it costs to reach one of the ends from each corner, by Dijkstra's method.
fn costs_to(ends: [Int], ways: [List<Way>]) -> Map<Int, Int> {
  var costs = Map<Int, Int>(), waiting = ends.map(corner => (0, corner))
  while waiting.min() is some((cost, corner)) {
    for way in ways[corner] { waiting.push((cost + way.cost, way.to)) }
    costs[corner] = cost
    waiting.retain(((_, other)) => not costs.has(other))
  }

  costs
}

// The numbers of the seams that crack, from top to bottom.
fn model_crack(slab: Slab, nicks: [Vector], turn: Turn) -> List<Int> {
  ways = ways_on(slab, nicks, turn)
  var choices = List<Way>(), ends = List<Int>()
  for number, corner in slab.mosaic.corners {
    if not corner.is_on_rim { continue }
    if on_screen(corner.at, turn).y < 0.0 {
      choices.extend(ways[number])
    } else {
      ends.push(number)
    }
  }

  costs = costs_to(ends, ways)
  var seams = List<Int>()
  loop {
    best = choices
      .filter_map(way => costs.get(way.to).map(rest => (way.cost + rest, way)))
      .min_by(((cost, way)) => (cost, way.right, -way.down))
    (_, taken) = best else panic("every poured slab can be crossed")
    seams.push(taken.seam)
    if ends.has(taken.to) { return seams }
    choices = ways[taken.to]
  }
}

fn real_crack(slab: Slab, made: Scratch, turn: Turn) -> List<Int> {
  steps = crack.find(slab, made, Edge(turn)) else panic("every poured slab can be crossed")
  steps.map(step => Int(step.tag))
}

test "at every angle, a scribbled slab cracks where the README says" {
  set_time_limit(2m)
  var rng = random.new(1)
  for shape in Shape.all {
    slab = crowded_slab(rng.below(1000), shape)
    for turn in 0..edge.notch_count {
      made = scribble(slab, turn, edit rng)
      expect real_crack(slab, made, turn) == model_crack(slab, made.nicks, turn)
    }
  }
}

test "any slab cracks where the README says" (seed: u16, shape: Shape, turn: Turn) {
  set_time_limit(2m)
  var rng = random.new(seed)
  slab = crowded_slab(seed, shape)
  made = scribble(slab, turn, edit rng)
  expect real_crack(slab, made, turn) == model_crack(slab, made.nicks, turn)
}
