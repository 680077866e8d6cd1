// What the player's hand is doing to the slab. The points that come in are as they're seen on the
// screen, in millimeters from the pivot.
import ./edge { Turn }
import ./game
import ./history
import ./mode { Mode }
import ./scratch { Scratch }
import ./show
import ./slab { max_radius }
import ./sounds
import ./vector { Vector }

// The pin's place is in the slab's own terms. The offset is from the hand's angle to the slab's.
// The whole scratch is carried from where the hand took hold, on the screen.
type Grip =
  | pin(at: Vector, before: Scratch)
  | whole_scratch(from: Vector, before: Scratch)
  | ring(offset: F64)
  | spot

var grip: Grip? = none

fn on_slab(point: Vector) -> Vector { point.turned(-edge.radians(game.shown_turn)) }

// A scratch may start a little outside the rim, and anything further out is for turning.
pub fn is_for_scratching(point: Vector) -> Bool {
  point.length() < 104.0
    and game.current_try.puzzle.slab.outline.covers(on_slab(point), margin: -8.0)
}

// No gesture outlasts the mode that it began in. The aim is only kept while the keys mean the same.
pub fn switch_to(take next: Mode) {
  let_go()
  match (mode.current, next) {
    (:scratching, :scratching) | (:studying(_, _), :studying(_, _)) => {}
    else => put_aim_away()
  }

  mode.set(next)
}

pub fn take_hold(point: Vector) {
  let_go()
  put_aim_away()
  if not game.current_try.is_whole() { return show.skip_to_verdict() }
  @grip = match mode.current {
    :scratching if is_for_scratching(point) => :pin(on_slab(point), game.current_try.scratch)
    :moving if is_for_scratching(point) => :whole_scratch(point, game.current_try.scratch)
    :scratching | :moving => :ring(edge.radians(game.current_try.turn) - point.angle())
    :studying(_, _) => :spot
  }

  // A tap is enough to pick a spot.
  if @grip is some(:spot) { drag_to(point) }
}

pub fn drag_to(point: Vector) {
  held = @grip else return
  match held {
    :ring(offset) => click_into(edge.nearest(point.angle() + offset))
    :spot => mode.pick(on_slab(point))
    :whole_scratch(from, before) => {
      distance = on_slab(point - from)
      game.change(it => it.move_scratch(before, distance))
    }
    :pin(at, before) => {
      var pin = at
      drag_pin(edit pin, on_slab(point))
      @grip = :pin(pin, before)
    }
  }
}

fn drag_pin(edit pin: Vector, toward: Vector) {
  length = game.current_try.scratch.length()
  game.change(it => it.drag_pin(edit pin, toward))
  if game.current_try.scratch.length() > length { sounds.play(:scrape) }
}

// Turns the slab without letting go of it.
pub fn click_into(turn: Turn) {
  if game.current_try.is_whole() and turn != game.current_try.turn { sounds.play(:notch) }
  game.change(it => it.turn_to(turn))
}

pub fn nudge_scratch(step: Vector) {
  let_go()
  @grip = :whole_scratch(Vector {}, game.current_try.scratch)
  drag_to(step)
  let_go()
}

// With a keyboard, a player moves an aim about, and scratches straight lines from a mark to it. In
// Study, the aim picks a spot instead.
pub var aim: Vector? = none
pub var mark: Vector? = none

pub fn move_aim(step: Vector) {
  if not game.current_try.is_whole() or mode.is_moving { return }
  moved = (@aim else Vector {}) + step
  @aim = Vector {
    x: moved.x.clamp(-max_radius, max_radius),
    y: moved.y.clamp(-max_radius, max_radius),
  }
}

pub fn mark_or_scratch() {
  if not game.current_try.is_whole() or mode.is_moving { return }
  (from, to) = (copy @mark, @aim else Vector {})
  let_go()
  @aim = to
  if mode.is_studying {
    mode.pick(on_slab(to))
  } else if from is some(start) {
    @grip = :pin(on_slab(start), game.current_try.scratch)
    drag_to(to)
    let_go()
  } else {
    @mark = to
  }
}

pub fn put_aim_away() {
  @aim = none
  @mark = none
}

pub fn let_go() {
  @mark = none
  match @grip.take() {
    some(:pin(_, before)) | some(:whole_scratch(_, before)) => history.remember(before)
    else => {}
  }
}
