// The crack has to follow what a player can see. So these compare the canvas with what the costs
// are worked out from, both ways: nothing that counts is hidden, and nothing that shows is false.
import math { tau }
import random { Rng }
import test_tabs { BrowserTab, wait }
import ./crack
import ./edge { Turn }
import ./lane { LaneNumber }
import ./looking {
  Picture, difference, is_under_guide, nut_of, on_slab, open_picture, scratch_from, seen, spots_on,
  surface_of,
}
import ./playing { drag, text }
import ./samples { at }
import ./scratch { Scratch }
import ./slab { Seam, Slab }
import ./vector { Vector }

with test_tabs

test "every bubble on the lane is painted where it weakens the sugar, and just as wide" {
  set_time_limit(2m)
  picture = open_picture(1, 0)
  for number in 1..=lane.feud_count {
    made = lane.open(number).puzzle
    picture.show(number, made.answer.turn)
    for bubble in made.slab.bubbles {
      center = seen(bubble.center, made.answer.turn)
      for angle in [0.1, 0.35, 0.85].map(part => part * tau) {
        points = [-0.7, 0.0, 0.5].map(out => center + Vector.polar(bubble.radius + out, angle))
        if points.any(point => is_under_guide(point)) { continue }

        // It's paler than the sugar, and has a dark line around it.
        [inside, rim, outside] = points.map(point => picture.color(point)) else panic("three")
        expect rim.r < inside.r - 10 and inside.b > outside.b + 15
      }
    }
  }
}

test "every nut on the lane is painted where it lies, in the color of its kind" {
  set_time_limit(2m)
  picture = open_picture(1, 0)
  for number in 1..=lane.feud_count {
    made = lane.open(number).puzzle
    picture.show(number, made.answer.turn)
    for nut in made.slab.nuts {
      for spot in spots_on(nut).map(spot => seen(spot, made.answer.turn)) {
        if not is_under_guide(spot) { expect nut_of(picture.color(spot)) == some(nut.kind) }
      }
    }
  }
}

// A nut's shadow reaches about 2.5 mm, and the rim's shine 1 mm.
fn is_plain(slab: Slab, point: Vector) -> Bool {
  slab.outline.covers(point, margin: 2.0)
    and not slab.nuts.any(nut => nut.covers(point, margin: 3.0))
    and not slab.bubbles.any(bubble => point.is_within(bubble.radius + 0.6, bubble.center))
}

test "plain grains are painted smooth, with nothing in them that could be taken for a weakness" {
  set_time_limit(2m)
  (slab, picture) = (lane.open(12).puzzle.slab, open_picture(12, 13))
  colors = slab.mosaic.grains.map(grain => {
    point = seen(grain.center, 13)
    if is_plain(slab, grain.center) and not is_under_guide(point) {
      some(picture.color(point))
    } else {
      none
    }
  })

  expect colors.count(color => color is not none) > 1500
  for seam in slab.mosaic.seams {
    (left, right) = (colors[seam.left] else continue, colors[seam.right] else continue)
    expect left.a == 255 and nut_of(left) is none and difference(left, right) < 25
  }
}

// Whether a seam is darker than the grains on each side of it. It's none if something is in the
// way.
fn shows(picture: Picture, slab: Slab, seam: Seam, turn: Turn) -> Bool? {
  grains = slab.mosaic.grains
  points = [seam.middle, grains[seam.left].center, grains[seam.right].center]
  if points.any(point => not is_plain(slab, point) or is_under_guide(seen(point, turn))) {
    return none
  }

  reds = points.map(point => picture.color(seen(point, turn)).r)
  reds[0] < (reds[1] + reds[2]) / 2 - 5
}

test "the honeycomb can be seen beside the edge" {
  (slab, picture) = (lane.open(1).puzzle.slab, open_picture(1, 23))
  near = slab.mosaic.seams.filter(seam => seen(seam.middle, 23).is_within(4.0, at(15.0, -10.0)))
  expect near.size > 6
  for seam in near { expect shows(picture, slab, seam, 23) == some(true) }
}

test "a seam is painted if a crack could take it, and not otherwise" {
  set_time_limit(3m)
  var rng = random.new(1), painted = 0, unpainted = 0
  picture = open_picture(1, 0)
  for number in 1..=lane.feud_count {
    (slab, turn) = (lane.open(number).puzzle.slab, edge.wrap(rng.below(edge.notch_count)))
    picture.show(number, turn)
    for seam in rng.sample(slab.mosaic.seams, 80) {
      is_painted = shows(picture, slab, seam, turn) else continue
      expect is_painted == (seen(seam.middle, turn).x.abs() <= 42.0)
      if is_painted { painted += 1 } else { unpainted += 1 }
    }
  }

  expect painted > 200 and unpainted > 200
}

test "a scratch's pale band covers the seams that it weakens, and no others" {
  set_time_limit(2m)
  made = lane.open(3).puzzle
  strokes: List<List<(Int, Int)>> = [[(-30, -60), (-12, -40), (-30, -15)], [(5, -45), (31, 4)]]
  groove = scratch_from(strokes, made, 7)
  middles = made.slab.mosaic.seams
    .map(seam => seam.middle)
    .filter(middle => { groove.nicks.any(nick => middle.is_within(12.0, nick)) })

  (weak, strong) = expect_band_is_true(3, 7, groove, middles, tab => drag_each(tab, strokes))
  expect weak > 60 and strong > 3 * weak
}

test "three dabs are painted as three pale spots" {
  picture = open_picture(1, 0)
  points = [-28.0, -23.0, -18.0, -13.0, -8.0].map(y => at(-20.0, y))
  before = points.map(point => picture.color(point))
  for y in [-30, -20, -10] { drag(picture.tab, [(-20, y), (-20, y + 3)]) }
  expect text(picture.tab, "#scratch-left") == "74 mm"
  for dab in [0, 2, 4] {
    expect surface_of(before[dab]) == :sugar and surface_of(picture.color(points[dab])) == :groove
  }

  for gap in [1, 3] { expect picture.color(points[gap]) == before[gap] }
}

// A trail of dabs and short strokes. Each starts from 1 to 14 mm on from the last, so some run
// together and some stand alone.
fn draw_dabs(edit rng: Rng) -> List<List<(Int, Int)>> {
  var strokes = List<List<(Int, Int)>>(), hand = Vector.polar(40.0 * rng.float(), tau * rng.float())
  for _ in 0..14 {
    (x, y) = (hand.x.to_int_clamped(-60, 60), hand.y.to_int_clamped(-60, 60))
    (right, down) = [(0, 3), (3, 0), (-2, -2), (-3, 1), (5, -5)][rng.below(5)]
    strokes.push([(x, y), (x + right, y + down)])
    hand += Vector.polar(1.0 + 13.0 * rng.float(), tau * rng.float())
  }

  strokes
}

// Where the paint would first go wrong: on each nick, just inside and outside its reach, and across
// the way to the next.
fn telling_points(groove: Scratch, edit rng: Rng) -> List<Vector> {
  var points = List<Vector>()
  for index, nick in groove.nicks {
    for out in [0.0, 1.8, 3.0] { points.push(nick + Vector.polar(out, tau * rng.float())) }
    next = groove.nicks.get(index + 1) else continue
    across = Vector.polar(2.1, (next - nick).angle() + tau / 4.0)
    for side in [-1.0, 0.0, 1.0] { points.push((nick + next) / 2.0 + across * side) }
  }

  points
}

test "any dabs and strokes are painted just where they weaken the sugar" {
  set_time_limit(2m)
  number = each(1, 3, 5, 9)
  var rng = random.new(number)
  (made, turn) = (lane.open(number).puzzle, edge.wrap(rng.below(edge.notch_count)))
  strokes = draw_dabs(edit rng)
  groove = scratch_from(strokes, made, turn)
  points = telling_points(groove, edit rng).filter(point => not is_under_guide(seen(point, turn)))
  (weak, strong) = expect_band_is_true(number, turn, groove, points, tab => drag_each(tab, strokes))
  expect weak > 15 and strong > 10
}

test "a scratch that's been moved onto a nut is painted just where it weakens the sugar" {
  set_time_limit(2m)
  var rng = random.new(1)
  made = lane.open(1).puzzle
  strokes: List<List<(Int, Int)>> = [[(-25, -40), (-25, 21)]]
  moved = scratch_from(strokes, made, 0).moved(at(39.0, 0.0), made.slab)
  expect moved.nicks.count(nick => (nick.x - 14.0).abs() > 1.0) > 5
  (weak, strong) = expect_band_is_true(1, 0, moved, telling_points(moved, edit rng), tab => {
    drag_each(tab, strokes)
    tab.click("Move")
    drag(tab, [(0, 0), (39, 0)])
  })

  expect weak > 40 and strong > 10
}

fn drag_each(tab: BrowserTab, strokes: [List<(Int, Int)>]) {
  for stroke in strokes { drag(tab, stroke) }
}

// Has the player make this groove, and expects the picture to change at just the points that it
// weakens. Returns how many weak and strong points could be seen.
fn expect_band_is_true(
  number: LaneNumber,
  turn: Turn,
  groove: Scratch,
  points: [Vector],
  make_groove: fn(BrowserTab),
) -> (Int, Int) {
  (made, picture) = (lane.open(number).puzzle, open_picture(number, turn))
  clear = points.filter(point => is_plain(made.slab, point) and not is_on_boundary(groove, point))
  before = clear.map(point => picture.color(seen(point, turn)))
  make_groove(picture.tab)
  wait(1s)

  for index, point in clear {
    change = difference(before[index], picture.color(seen(point, turn)))
    expect if groove.weakens(point) { change > 25 } else { change == 0 }
  }

  weak = clear.count(point => groove.weakens(point))
  (weak, clear.size - weak)
}

// Within 0.5 mm of where the weakening stops, a pixel may be partly painted.
fn is_on_boundary(groove: Scratch, point: Vector) -> Bool {
  List
    .filled_by(8, eighth => point + Vector.polar(0.5, F64(eighth) * tau / 8.0))
    .any(near => groove.weakens(near) != groove.weakens(point))
}

test "the dashes are on the edge, and the dots are 42 mm to each side, where the crack's reach ends" {
  set_time_limit(2m)
  (slab, picture) = (lane.open(1).puzzle.slab, open_picture(1, 23))

  // This strip is tall enough to meet a dot and a dash.
  var marked = Set<Int>()
  for half in -130..=130 {
    column = List.filled_by(8, row => at(F64(half) / 2.0, 0.4 * F64(row) - 12.0))
    expect column.all(point => is_plain(slab, on_slab(point, 23)))
    if column.any(point => picture.color(point).r < 190) { marked.add(half) }
  }

  expect marked == Set.of([-84, 0, 84]) and crack.reach == 42
}
