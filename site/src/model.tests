// A plain model of "How a slab cracks" and "Studying a miss" in README.md. It works from what a
// player sees on the screen, and takes nothing from the mosaic but where its corners are and which
// of them are joined. Keep it apart from the code that it checks, so one slip can't change both.
import math { pi }
import random
import ./crack
import ./edge { Edge, Turn }
import ./lane
import ./miss
import ./recipe { Shape }
import ./samples { at, crowded_slab, scribble }
import ./scratch { Scratch }
import ./slab { Slab }
import ./tries { Try }
import ./vector { Vector }

// A way on from a corner. `right` and `down` place the middle of its seam, in tenths of a
// millimeter.
data Way { seam: Int, to: Int, cost: Int, right: Int, down: Int }

fn on_screen(point: Vector, turn: Turn) -> Vector {
  angle = F64(5 * turn) * pi / 180.0
  at(point.x * angle.cos() - point.y * angle.sin(), point.x * angle.sin() + point.y * angle.cos())
}

fn in_tenths(millimeters: F64) -> Int {
  size = (millimeters.abs() * 10.0 + 0.501).floor().to_int() else panic("a slab is finite")
  if millimeters < 0.0 { -size } else { size }
}

fn toughness(place: Vector, slab: Slab, nicks: [Vector]) -> Int {
  if slab.bubbles.any(bubble => (place - bubble.center).length() <= bubble.radius) { return 1 }
  if nicks.any(nick => (place - nick).length() <= 2.4) { 2 } else { 10 }
}

fn ways_on(slab: Slab, nicks: [Vector], turn: Turn) -> List<List<Way>> {
  var ways = List.filled(slab.mosaic.corners.size, List<Way>())
  for number, seam in slab.mosaic.seams {
    (start, end) = (slab.mosaic.corners[seam.from].at, slab.mosaic.corners[seam.to].at)
    middle = (start + end) / 2.0
    (right, down) = (in_tenths(on_screen(middle, turn).x), in_tenths(on_screen(middle, turn).y))
    if right.abs() > 420 { continue }
    length = max(((end - start).length() * 10.0).round().to_int() else 0, 1)
    cost = length * toughness(middle, slab, nicks) * (250 + right.abs())
    ways[seam.from].push(Way { seam: number, to: seam.to, cost, right, down })
    ways[seam.to].push(Way { seam: number, to: seam.from, cost, right, down })
  }

  ways
}

// What it costs to reach one of the ends from each corner, by Dijkstra's method.
fn costs_to(ends: [Int], ways: [List<Way>]) -> Map<Int, Int> {
  var costs = Map<Int, Int>(), waiting = ends.map(corner => (0, corner))
  while waiting.min() is some((cost, corner)) {
    for way in ways[corner] { waiting.push((cost + way.cost, way.to)) }
    costs[corner] = cost
    waiting.retain(((_, other)) => not costs.has(other))
  }

  costs
}

// The numbers of the seams that crack, from top to bottom.
fn model_crack(slab: Slab, nicks: [Vector], turn: Turn) -> List<Int> {
  ways = ways_on(slab, nicks, turn)
  var choices = List<Way>(), ends = List<Int>()
  for number, corner in slab.mosaic.corners {
    if not corner.is_on_rim { continue }
    if on_screen(corner.at, turn).y < 0.0 {
      choices.extend(ways[number])
    } else {
      ends.push(number)
    }
  }

  costs = costs_to(ends, ways)
  var seams = List<Int>()
  loop {
    best = choices
      .filter_map(way => costs.get(way.to).map(rest => (way.cost + rest, way)))
      .min_by(((cost, way)) => (cost, way.right, -way.down))
    (_, taken) = best else panic("every poured slab can be crossed")
    seams.push(taken.seam)
    if ends.has(taken.to) { return seams }
    choices = ways[taken.to]
  }
}

fn real_crack(slab: Slab, made: Scratch, turn: Turn) -> List<Int> {
  steps = crack.find(slab, made, Edge(turn)) else panic("every poured slab can be crossed")
  steps.map(step => Int(step.tag))
}

test "at every angle, a scribbled slab cracks where the README says" {
  set_time_limit(2m)
  var rng = random.new(1)
  for shape in Shape.all {
    slab = crowded_slab(rng.below(1000), shape)
    for turn in 0..edge.notch_count {
      made = scribble(slab, turn, edit rng)
      expect real_crack(slab, made, turn) == model_crack(slab, made.nicks, turn)
    }
  }
}

test "any slab cracks where the README says" (seed: u16, shape: Shape, turn: Turn) {
  set_time_limit(2m)
  var rng = random.new(seed)
  slab = crowded_slab(seed, shape)
  made = scribble(slab, turn, edit rng)
  expect real_crack(slab, made, turn) == model_crack(slab, made.nicks, turn)
}

// One unit can flow down a pipe, which then points the other way and refunds its cost.
data Pipe { from: Int, to: Int, cost: Int = 0 }

// Sends a unit by the cheapest way, which Bellman and Ford's method finds, and returns its cost.
fn send(edit pipes: List<Pipe>, size: Int, source: Int, sink: Int) -> Int? {
  var best = List<(Int, Int)?>.filled(size, none), has_changed = true
  best[source] = (0, -1)
  while has_changed {
    has_changed = false
    for number, pipe in pipes {
      cost = (best[pipe.from] else continue).0 + pipe.cost
      if best[pipe.to] is some((known, _)) and known <= cost { continue }
      best[pipe.to] = (cost, number)
      has_changed = true
    }
  }

  var place = sink
  while place != source {
    edit pipe = pipes[(try best[place]).1]
    place = pipe.from
    pipe = Pipe { from: pipe.to, to: pipe.from, cost: -pipe.cost }
  }

  (try best[sink]).0
}

// Two units flow from the seam's ends, one to each half of the rim, and a corner only has room for
// one.
fn cost_through(slab: Slab, ways: [List<Way>], turn: Turn, seam: Int) -> Int? {
  (first, count) = (slab.mosaic.seams[seam].from, ways.size)
  own = try ways[first].first_where(way => way.seam == seam)
  (source, top, bottom, sink) = (2 * count, 2 * count + 1, 2 * count + 2, 2 * count + 3)
  var pipes: List<Pipe> = [
    Pipe { from: source, to: first }, Pipe { from: source, to: own.to },
    Pipe { from: top, to: sink }, Pipe { from: bottom, to: sink },
  ]
  for number, corner in slab.mosaic.corners {
    if ways[number].is_empty() { continue }
    pipes.push(Pipe { from: number, to: count + number })
    for way in ways[number] {
      pipes.push(Pipe { from: count + number, to: way.to, cost: way.cost })
    }

    half = if on_screen(corner.at, turn).y < 0.0 { top } else { bottom }
    if corner.is_on_rim { pipes.push(Pipe { from: count + number, to: half }) }
  }

  one = try send(edit pipes, sink + 1, source, sink)
  one + own.cost + try send(edit pipes, sink + 1, source, sink)
}

fn middle_of(slab: Slab, seam: Int) -> Vector {
  ends = slab.mosaic.seams[seam]
  (slab.mosaic.corners[ends.from].at + slab.mosaic.corners[ends.to].at) / 2.0
}

fn model_summary(slab: Slab, nicks: [Vector], turn: Turn, cracked: [Int]) -> Text {
  used = nicks.count(nick => cracked.any(seam => (middle_of(slab, seam) - nick).length() <= 2.4))
  if nicks.is_empty() { return "Press 1, at {5 * turn}°." }
  "Press 1, at {5 * turn}°. The crack used {2 * used} of your {2 * nicks.size} mm."
}

fn model_answer(slab: Slab, nicks: [Vector], turn: Turn, cracked: [Int], spot: Vector) -> Text {
  if not slab.outline.covers(spot) { return model_summary(slab, nicks, turn, cracked) }
  if slab.nuts.any(nut => nut.covers(spot)) { return "Nuts never break." }
  distances =
    List.filled_by(slab.mosaic.seams.size, seam => (middle_of(slab, seam) - spot).length())
  seam = distances.find_where(distance => distances.all(other => distance <= other))
    else panic("a slab has seams")
  if cracked.has(seam) { return "The crack went through here." }

  ways = ways_on(slab, nicks, turn)
  cost = cost_through(slab, ways, turn, seam) else return "No crack can go through here."
  real = cracked.sum(taken => {
    ways[slab.mosaic.seams[taken].from].filter(way => way.seam == taken)[0].cost
  })

  if cost == real { return "Just as easy, but ties go toward the table." }
  "This way is harder, by {(cost - real).ceil_div(10 * 10 * 250)} mm of sugar."
}

// The answers are hardest to get right beside a nut, a dotted line, the rim or the crack.
fn awkward_spots(slab: Slab, turn: Turn, cracked: [Int], edit rng: random.Rng) -> List<Vector> {
  angle = -edge.radians(turn)
  (nut, side) = (slab.nuts[rng.below(slab.nuts.size)], if rng.chance(0.5) { 1.0 } else { -1.0 })
  [
    nut.center + Vector.polar(5.0 + 9.0 * rng.float(), 2.0 * pi * rng.float()),
    at(side * (38.0 + 5.0 * rng.float()), 160.0 * rng.float() - 80.0).turned(angle),
    slab.outline.point_at(angle + side * pi / 2.0 + rng.float() - 0.5)
      * (1.02 - 0.06 * rng.float()),
    middle_of(slab, cracked[rng.below(cracked.size)]) + Vector.polar(2.0, 2.0 * pi * rng.float()),
    at(84.0 * rng.float() - 42.0, 160.0 * rng.float() - 80.0).turned(angle),
  ]
}

test "on every slab of the lane, Study answers as the README says" {
  set_time_limit(3m)
  number = each(1..=lane.feud_count)
  var rng = random.new(number)
  given = lane.open(lane.LaneNumber(number)).puzzle
  for _ in 0..4 {
    var played = Try(given)
    turn = edge.wrap(rng.below(edge.notch_count))
    played.turn_to(turn)
    nicks = scribble(given.slab, turn, edit rng).nicks
    allowance = given.answer.scratch.allowance
    played.restore(
      scratch.of_nicks(nicks[..min(nicks.size, allowance / 2)], allowance, given.slab)
        else panic("it fits")
    )
    played.press()
    studied = miss.recall(played, 0) else continue
    cracked = model_crack(given.slab, played.scratch.nicks, turn)
    expect studied.summary() == model_summary(given.slab, played.scratch.nicks, turn, cracked)
    for spot in awkward_spots(given.slab, turn, cracked, edit rng) {
      expect studied.explain(studied.reason_at(spot))
        == model_answer(given.slab, played.scratch.nicks, turn, cracked, spot)
    }
  }
}
