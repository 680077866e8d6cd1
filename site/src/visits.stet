// Going from one feud to another, and the party at the end of the lane.
import ./game
import ./glide
import ./hand
import ./history
import ./progress { FeudNumber }
import ./show

pub fn open(chosen: FeudNumber) {
  hand.switch_to(:scratching)
  game.load(chosen)
  glide.skip()
  history.clear()
}

// Picking the feud that's already open changes nothing.
pub fn visit(chosen: FeudNumber) {
  if chosen != game.number { open(chosen) }
}

// There's a party when no feud is left on the lane.
pub var is_party = false

pub fn open_next() {
  if not game.is_on_lane { return open(show.progress.next_batch()) }
  if show.progress.next_on_lane(game.number) is some(next) { open(next) } else { @is_party = true }
}

pub fn end_party() { @is_party = false }
