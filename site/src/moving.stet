// Move, which carries the whole scratch across the slab. Shifts are in the slab's own terms.
import ./game
import ./hand
import ./scratch { Scratch }
import ./vector { Vector }

// Every move starts from the scratch's shape when it was picked up, so a bend at a nut or the rim
// comes out again. `stops` has how far it had gone at each step for Undo since then.
data Load { shape: Scratch, stops: List<Vector> = [], shift: Vector = Vector {} }

var load: Load? = none
pub live is_on = @load is not none

pub fn toggle() {
  if @is_on { return turn_off() }
  if not game.can_wipe { return }
  hand.let_go()
  hand.put_aim_away()
  @load = Load { shape: game.round.scratch }
  Window.focus("slab")
}

pub fn turn_off() {
  if not @is_on { return }
  hand.let_go()
  @load = none
}

// Lays the scratch this far from where it was last put down.
pub fn carry(distance: Vector) {
  edit held = @load else return
  held.shift = (held.stops.last() else Vector {}) + distance
  game.move_scratch(held.shape, held.shift)
}

pub fn put_down(before: Scratch) {
  if edit @load is some(held) and before != game.round.scratch { held.stops.push(held.shift) }
  game.remember(before)
}

// Undo has taken back the last move, or else something from before the scratch was picked up.
pub fn follow_undo() {
  if not game.can_wipe { return turn_off() }
  if edit @load is some(held) and held.stops.pop() is none { held.shape = game.round.scratch }
}
