// Move. While it's on, a drag or an arrow carries the whole scratch across the slab.
import ./game
import ./hand

pub var is_on = false

pub fn toggle() {
  if @is_on { return turn_off() }
  if not game.can_wipe { return }
  hand.let_go()
  hand.put_aim_away()
  @is_on = true
  Window.focus("slab")
}

pub fn turn_off() {
  if not @is_on { return }
  hand.let_go()
  @is_on = false
}
