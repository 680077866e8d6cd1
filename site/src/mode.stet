// What a drag on the slab and the keys are for. The player is in just one mode at a time.
import ./miss { Miss }
import ./vector { Vector }

// In Move, a drag or an arrow carries the whole scratch. In Study, it picks a spot to ask about,
// which is in the slab's own terms.
pub type Mode = scratching | moving | studying(miss: Frozen<Miss>, spot: Vector?)

pub var current = Mode.scratching
pub live is_moving = @current is :moving
pub live is_studying = @current is :studying(_, _)
pub live studied_miss = if @current is :studying(miss, _) { some(miss) } else { none }
pub live studied_spot = if @current is :studying(_, spot) { spot } else { none }

// This is for `hand.switch_to`, which lets go of the slab first.
pub fn set(take next: Mode) { @current = next }

pub fn pick(point: Vector) {
  if edit @current is :studying(_, spot) { spot = point }
}
