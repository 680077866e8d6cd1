// Looking back over a try's misses. This only reads the try, so there's nothing to put back.
import ./game
import ./hand
import ./miss { Miss }
import ./moving
import ./show
import ./vector { Vector }

pub var shown: Miss? = none
pub live is_open = @shown is not none

// The spot that the player is asking about, in the slab's own terms.
pub var spot: Vector? = none

pub live reason = if @shown is some(it) and @spot is some(point) {
  it.reason_at(point)
} else {
  none
}

// A win leaves no misses.
pub live can_open = not game.current_try.misses.is_empty() and not show.is_in_suspense
pub live has_earlier = @shown is some(it) and it.index > 0
pub live has_later = @shown is some(it) and it.index < game.current_try.misses.size - 1

pub fn open_latest() {
  if not @can_open { return }
  moving.turn_off()
  game.try_again()
  if not @is_open { hand.put_aim_away() }
  open(game.current_try.misses.size - 1)
  Window.focus("slab")
}

// This stops at each end.
pub fn step_by(count: Int) {
  if @shown?.index is some(index) { open(index + count) }
}

fn open(index: Int) {
  if @shown is some(it) and it.index == index { return }
  @shown = miss.recall(game.current_try, index) else return
  @spot = none
  hand.let_go()
}

pub fn pick(point: Vector) { @spot = point }

pub fn close() {
  if not @is_open { return }
  hand.let_go()
  hand.put_aim_away()
  @shown = none
  @spot = none
}
