// Looking back over a try's misses. Only Go from here changes the try, so there's nothing else to
// put back.
import ./game
import ./hand
import ./history
import ./miss
import ./mode
import ./show

// Why the crack did or didn't go through the spot that's picked.
pub live reason = if mode.current is :studying(shown, some(spot)) {
  some(shown.reason_at(spot))
} else {
  none
}

// A win leaves no misses.
pub live can_open = not game.current_try.misses.is_empty() and not show.is_in_suspense
live shown_index = mode.studied_miss?.index
pub live has_earlier = @shown_index is some(index) and index > 0
pub live has_later = @shown_index is some(index) and index < game.current_try.misses.size - 1

pub fn open_latest() {
  if not @can_open { return }
  game.change(it => it.mend())
  open(game.current_try.misses.size - 1)
  Window.focus("slab")
}

// This stops at each end.
pub fn step_by(count: Int) {
  if @shown_index is some(index) { open(index + count) }
}

fn open(index: Int) {
  if @shown_index is some(shown) and shown == index { return }
  recalled = miss.recall(game.current_try, index) else return
  hand.switch_to(:studying(Frozen.of(recalled), none))
}

pub fn close() {
  hand.switch_to(:scratching)
  Window.focus("slab")
}

// One Undo has to bring back the player's scratch, so this is a step even if it's the same one.
pub fn go_from_here() {
  index = copy @shown_index else return
  close()
  history.remember_now()
  game.change(it => it.go_from(index))
}
