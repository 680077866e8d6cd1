// A scratch keeps the shape that it was drawn in, whatever happens between its moves.
import json
import math { tau }
import random { Rng }
import ./kept_try { KeptTry }
import ./lane { LaneNumber }
import ./slab { Slab }
import ./tries { Try }
import ./vector { Vector }

// The plain model of a scratch is where each nick would be if there were no nuts and no rim.
fn past_the_rim(goal: Vector, slab: Slab) -> F64 {
  goal.length() - slab.outline.radius_at(goal.angle())
}

fn carried(goals: [Vector], distance: Vector, slab: Slab) -> List<Vector> {
  var stops: List<Vector> = [Vector {}]
  for whole in 1..300 {
    if F64(whole) < distance.length() { stops.push(distance * (F64(whole) / distance.length())) }
  }

  stops.push(distance)
  gone = stops.last_where(stop => goals.all(goal => past_the_rim(goal + stop, slab) <= 4.999))
    else panic("it can stay where it is")
  goals.map(goal => goal + gone)
}

fn expect_to_lie_at(played: Try, goals: [Vector]) {
  slab = played.puzzle.slab
  expect played.scratch.nicks.size == goals.size
  for index, nick in played.scratch.nicks {
    goal = goals[index]
    if past_the_rim(goal, slab) > 0.0 {
      expect nick.is_within(0.01, slab.outline.point_at(goal.angle()))
    } else if slab.nuts.first_where(nut => nut.covers(goal, margin: 2.4)) is some(nut) {
      expect nick.is_within(0.05, nut.pushed_aside(goal, 2.4))
    } else {
      expect nick.is_within(0.001, goal)
    }
  }
}

fn within(reach: F64, edit rng: Rng) -> Vector {
  Vector.polar(reach * rng.float(), tau * rng.float())
}

fn add_stroke(edit played: Try, edit rng: Rng) {
  var pin = within(90.0, edit rng)
  played.drag_pin(edit pin, pin + within(40.0, edit rng))
}

fn carry(edit played: Try, distance: Vector) { played.move_scratch(copy played.scratch, distance) }

// Presses, and then reads the try back from its saved text. Returns false if the press won.
fn miss_and_reload(edit played: Try) -> Bool {
  played.press()
  kept = kept_try.of(played) else return false
  played = kept_try.take_up(played.puzzle, json.decode<KeptTry>(json.encode(kept)))
    else panic("a player made it")
  true
}

test "a scratch lies where it was carried, and is only pushed aside by what's there now" (
  number: LaneNumber,
  seed: u16,
) {
  set_time_limit(2m)
  var rng = random.new(seed), played = Try(lane.open(number).puzzle)
  var goals = List<Vector>(), missed = List<List<Vector>>()
  for _ in 0..16 {
    match rng.below(8) {
      0 | 1 => {
        add_stroke(edit played, edit rng)
        goals.extend(played.scratch.nicks[goals.size..])
      }
      2 => {
        if missed.size == tries.most_misses or not miss_and_reload(edit played) { return }
        missed.push(goals)
      }
      3 if not missed.is_empty() => {
        index = rng.below(missed.size)
        played.go_from(index)
        goals = missed[index]
      }
      else => {
        distance = within([6.0, 40.0, 300.0][rng.below(3)], edit rng)
        carry(edit played, distance)
        goals = carried(goals, distance, played.puzzle.slab)
      }
    }

    expect_to_lie_at(played, goals)
  }
}

test "a scratch that goes away and comes back by another way is the same to the last digit" (
  number: LaneNumber,
  seed: u16,
) {
  set_time_limit(2m)
  var rng = random.new(seed), played = Try(lane.open(number).puzzle)

  // None of this goes over 60 mm from the pivot, so the rim stops nothing.
  for _ in 0..2 {
    var pin = within(20.0, edit rng)
    played.drag_pin(edit pin, within(20.0, edit rng))
    carry(edit played, within(5.0, edit rng))
  }

  (had, step) = (copy played.scratch.nicks, Vector.polar(1.0, tau * rng.float()))
  for _ in 0..3 {
    carry(edit played, step * 10.0)
    if not miss_and_reload(edit played) { return }
  }

  for _ in 0..30 { carry(edit played, step * -1.0) }
  expect played.scratch.nicks == had
}
