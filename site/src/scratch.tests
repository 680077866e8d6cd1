import math { tau }
import random
import ./edge { Turn }
import ./recipe { Shape }
import ./samples { at, crowded_slab, disc, half_ring, nut, scribble }
import ./slab { Seam }

test "a scratch is as long as the drag, and weakens only what's under it" {
  scratch = traced([at(0.0, 0.0), at(21.0, 0.0)], 60, disc())
  expect scratch.length() == 20 and scratch.length_left() == 40
  expect scratch.weakens(at(11.0, 2.0)) and not scratch.weakens(at(11.0, 2.5))
  expect not scratch.weakens(at(23.0, 0.0))
}

test "a stroke on the screen leaves the same nicks there, however the slab is turned" (
  turn: Turn,
  moves: List<(Bool, i8)>,
) {
  // These go along the screen's axes in whole millimeters, as the keys do.
  var stroke: List<Vector> = [at(0.0, 0.0)], hand = at(0.0, 0.0)
  for (is_across, place) in moves {
    if is_across { hand.x = F64(place / 3) } else { hand.y = F64(place / 3) }
    stroke.push(hand)
  }

  (slab, angle) = (disc(), edge.radians(turn))
  upright = traced(stroke, 200, slab).nicks
  turned = traced(stroke.map(point => point.turned(-angle)), 200, slab).nicks
  expect turned.size == upright.size
  for index, nick in turned { expect nick.turned(angle).is_within(0.001, upright[index]) }
}

test "a scratch stops where the allowance runs out" {
  scratch = traced([at(-70.0, 0.0), at(70.0, 0.0)], 31, disc())
  expect scratch.length() == 30 and scratch.is_used_up()
  expect scratch.nicks.last() == some(at(-40.0, 0.0))
}

test "nuts and thin air cost nothing" {
  expect traced([at(71.0, 0.0), at(120.0, 0.0)], 60, disc()).length() == 8

  // The peanut covers nine of the twenty nicks.
  slab = disc(nuts: [nut(:peanut, 0.0, 0.0)])
  expect traced([at(-20.0, 0.0), at(21.0, 0.0)], 60, slab).length() == 22
}

test "a tap leaves no mark" {
  expect traced([at(5.0, 5.0), at(6.0, 5.0)], 60, disc()).nicks.is_empty()
  expect traced([], 60, disc()).nicks.is_empty()
}

// Whether a crack could run past every nick without crossing any plain sugar.
fn can_be_followed(groove: Scratch, slab: Slab) -> Bool {
  weak = slab.mosaic.seams.filter(seam => groove.weakens(seam.middle))
  weak.any(first => {
    chain = joined_to(first, weak)
    groove.nicks.all(nick => chain.any(seam => nick.is_within(2.4, seam.middle)))
  })
}

fn joined_to(first: Seam, seams: [Seam]) -> List<Seam> {
  var reached = Set.of([first.from])
  while seams.first_where(seam => reached.has(seam.from) != reached.has(seam.to)) is some(next) {
    reached.add(next.from)
    reached.add(next.to)
  }

  seams.filter(seam => reached.has(seam.from))
}

fn expect_strokes_are_followed(seed: Int, shape: Shape) {
  var rng = random.new(seed)
  slab = crowded_slab(seed, shape)
  for near in slab.nuts {
    curve = half_ring(near, 0.3 + 3.0 * rng.float(), tau * rng.float())
    heading = (curve[1] - curve[0]).angle()
    graze: List<Vector> = [-5.0, 5.0].map(way => curve[0] + Vector.polar(way, heading))
    for stroke in [curve, graze] { expect can_be_followed(traced(stroke, 200, slab), slab) }
  }
}

test "a crack can follow any stroke that stays on the sugar, however near to a nut" (
  seed: u16,
  shape: Shape,
) {
  set_time_limit(2m)
  expect_strokes_are_followed(seed, shape)
}

test "a crack can follow a stroke between a nut and the rim" {
  expect_strokes_are_followed(5536, :tray)
  expect_strokes_are_followed(1624, :triangle)
}

fn expect_nicks(groove: Scratch, places: [Vector]) {
  expect groove.nicks.size == places.size
  for index, nick in groove.nicks { expect nick.is_within(0.01, places[index]) }
}

test "a moved scratch keeps its shape on plain sugar, and bends at the rim" {
  groove = traced([at(60.0, 0.0), at(66.0, 0.0)], 6, disc())
  expect_nicks(groove.moved(at(-70.0, 9.0), disc()), [at(-8.0, 9.0), at(-6.0, 9.0), at(-4.0, 9.0)])
  expect_nicks(groove.moved(at(17.0, 0.0), disc()), [at(79.0, 0.0), at(80.0, 0.0), at(80.0, 0.0)])
}

test "the rim stops a scratch before it would push any of it back by over 5 mm" {
  groove = traced([at(60.5, 0.0), at(70.5, 0.0)], 10, disc())
  stopped = groove.moved(at(90.0, 0.0), disc())
  expect_nicks(stopped, [76.5, 78.5, 80.0, 80.0, 80.0].map(x => at(x, 0.0)))
  expect stopped.moved(at(5.0, 0.0), disc()) == stopped
  expect stopped.moved(at(-14.0, 0.0), disc()).nicks == groove.nicks
}

// The peanut reaches 6 mm up and down, and a nick keeps 2.4 mm from it.
test "a nick that's moved onto a nut or close to one is pushed aside" {
  slab = disc(nuts: [nut(:peanut, 0.0, 0.0)])
  groove = of_nicks([-9.0, -7.0, -1.0, 3.0].map(y => at(30.0, y)), 8, slab) else panic("it fits")
  expect_nicks(groove.moved(at(-30.0, 0.0), slab), [-9.0, -8.4, -8.4, 8.4].map(y => at(0.0, y)))

  // The third has no side to go to, and stays where it was drawn.
  expect groove.moved(at(-30.0, 1.0), slab).nicks[2] == groove.nicks[2]
}

test "however a scratch is moved, each nick lands on the sugar where it was taken, or next to it" (
  seed: u16,
  shape: Shape,
) {
  set_time_limit(2m)
  var rng = random.new(seed)
  slab = crowded_slab(seed, shape)
  groove = scribble(slab, 0, edit rng)
  expect groove.moved(Vector {}, slab) == groove
  for distance in [1.0, 5.0, 30.0, 90.0, 5000.0] {
    shift = Vector.polar(distance, tau * rng.float())
    moved = groove.moved(shift, slab)
    expect moved.length() == groove.length() and moved.lies_on(slab)
    gone = moved.origins.first()?.carried else Vector {}
    if gone != shift and not groove.nicks.is_empty() {
      further = shift * (min(gone.length() + 1.0, distance) / distance)
      expect gone.is_within(0.001, shift * (gone.length() / distance))
      expect groove.nicks.any(nick => not slab.outline.covers(nick + further, margin: -4.998))
    }

    for index, nick in moved.nicks {
      goal = groove.nicks[index] + gone
      if not slab.outline.covers(goal) {
        expect nick.is_within(5.0001, goal)
        expect not slab.outline.covers(nick, margin: 0.01)
        expect (nick * (goal.length() / nick.length())).is_within(0.01, goal)
      } else if slab.nuts.first_where(near => near.covers(goal, margin: 2.399)) is some(near) {
        expect near.covers(nick, margin: 2.41) and (nick - goal).dot(goal - near.center) > 0.0
      } else {
        expect nick.is_within(0.0001, goal)
      }
    }
  }
}
