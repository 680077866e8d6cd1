// The feud that's open, and the player's try at it.
import ./batches
import ./feud { Feud }
import ./kept_try
import ./lane { LaneNumber }
import ./mode
import ./pieces
import ./progress { FeudNumber }
import ./saving
import ./tries { Try }

pub var number = saving.progress.current
var first_feud = feud_at(@number)
pub var story = @first_feud.story
pub var current_try = saving.load_try(@number, @first_feud.puzzle)

pub live is_on_lane = @number <= lane.feud_count
pub live straight_cut = pieces.straight_cut(@current_try.puzzle.slab, @current_try.turn)

// In Study, the slab is turned as it was for that miss.
pub live shown_turn = mode.studied_miss?.pressed.turn else @current_try.turn

// Every change to the try goes through here, so that it's saved at once. None is made in Study.
pub fn change(make_change: fn(edit Try)) {
  if mode.is_studying { return }
  before = kept_try.of(@current_try)
  make_change(edit @current_try)
  after = kept_try.of(@current_try)
  if after != before { saving.save_try(@number, after) }
}

// This is for `visits.open`, which also puts away all that belonged to the last feud.
pub fn load(chosen: FeudNumber) {
  opened = feud_at(chosen)
  @number = chosen
  @story = opened.story
  @current_try = saving.load_try(chosen, opened.puzzle)
  saving.save_open_feud(chosen)
}

fn feud_at(place: FeudNumber) -> Feud {
  if LaneNumber.of(place) is some(on_lane) {
    lane.open(on_lane)
  } else {
    batches.open(place - lane.feud_count)
  }
}
