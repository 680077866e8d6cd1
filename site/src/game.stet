// The state of play, and the moves that change it. Each move lets go of the slab first, so that a
// gesture never outlives the slab or the angle that it began with.
import ./batches
import ./edge { Turn }
import ./feud { Feud }
import ./hand
import ./history
import ./kept_try
import ./lane { LaneNumber }
import ./mode
import ./pieces
import ./progress { FeudNumber, Progress }
import ./show
import ./tries { Try }
import ./scratch { Scratch }
import ./sounds
import ./saving
import ./vector { Vector }

pub var number = saving.progress.current
var first_feud = feud_at(@number)
pub var story = @first_feud.story
pub var current_try = saving.load_try(@number, @first_feud.puzzle)
pub live straight_cut = pieces.straight_cut(@current_try.puzzle.slab, @current_try.turn)

// The angle that the slab is drawn at, in radians. It glides after the try's, or that of the miss
// that's being studied.
pub var angle = edge.radians(@current_try.turn)

pub live shown_turn = mode.studied_miss?.pressed.turn else @current_try.turn
live angle_to_go = edge.shortest(edge.radians(@shown_turn) - @angle)

task glide {
  run while @angle_to_go.abs() > 0.0005

  var last_frame = await Window.next_frame()
  loop {
    now = await Window.next_frame()
    @angle += @angle_to_go * (1.0 - ((last_frame - now) / 45.0).exp())
    last_frame = now
  }
}

// Every move goes through here, so that it's saved as soon as it's made. None is made in Study.
pub fn change(move: fn(edit Try)) {
  if mode.is_studying { return }
  before = kept_try.of(@current_try)
  move(edit @current_try)
  after = kept_try.of(@current_try)
  if after != before { saving.save_try(@number, after) }
}

pub live can_wipe = @current_try.is_whole() and @current_try.scratch.length() > 0

pub fn drag_pin(edit pin: Vector, toward: Vector) {
  length = @current_try.scratch.length()
  change(it => it.drag_pin(edit pin, toward))
  if @current_try.scratch.length() > length { sounds.play(:scrape) }
}

pub fn move_scratch(earlier: Scratch, distance: Vector) {
  change(it => it.move_scratch(earlier, distance))
}

pub fn turn_to(turn: Turn) {
  hand.let_go()
  click_into(turn)
}

// Turns the slab without letting go of it.
pub fn click_into(turn: Turn) {
  if @current_try.is_whole() and turn != @current_try.turn { sounds.play(:notch) }
  change(it => it.turn_to(turn))
}

pub fn turn_by(notches: Int) { turn_to(edge.wrap(@current_try.turn + notches)) }

pub fn wipe() {
  hand.switch_to(:scratching)
  before = copy @current_try.scratch
  change(it => it.wipe())
  history.remember(before)
}

pub fn undo_scratch() {
  hand.let_go()
  history.step_back()
  if not @can_wipe { hand.switch_to(:scratching) }
}

pub fn toggle_move() {
  if mode.is_moving { return hand.switch_to(:scratching) }
  if not @can_wipe { return }
  hand.switch_to(:moving)
  Window.focus("slab")
}

fn press() {
  hand.switch_to(:scratching)
  if not @current_try.is_whole() { return }
  change(it => it.press())
  show.start()
  if @current_try.is_won() { saving.save_stars(@number, @current_try.stars()) }
}

pub fn try_again() { change(it => it.mend()) }

// Takes whichever step comes next.
pub fn go_on() {
  if show.is_at_peace { open_next() } else if show.is_judged { try_again() } else { press() }
}

// A hint is most wanted just after a miss, so it puts the pieces back together first.
pub fn hint() {
  hand.switch_to(:scratching)
  try_again()
  before = copy @current_try.scratch
  change(it => it.hint())
  history.remember(before)
}

fn feud_at(place: FeudNumber) -> Feud {
  if LaneNumber.of(place) is some(on_lane) {
    lane.open(on_lane)
  } else {
    batches.open(place - lane.feud_count)
  }
}

pub fn open(chosen: FeudNumber) {
  hand.switch_to(:scratching)
  opened = feud_at(chosen)
  @number = chosen
  @story = opened.story
  @current_try = saving.load_try(chosen, opened.puzzle)
  @angle = edge.radians(@current_try.turn)
  history.clear()
  saving.save_open_feud(chosen)
}

// Picking the feud that's already open changes nothing.
pub fn visit(chosen: FeudNumber) {
  if chosen != @number { open(chosen) }
}

pub live is_on_lane = @number <= lane.feud_count

// There's a party when no feud is left on the lane.
pub var is_party = false

fn open_next() {
  if not @is_on_lane { return open(show.progress.next_batch()) }
  if show.progress.next_on_lane(@number) is some(next) { open(next) } else { @is_party = true }
}

pub fn end_party() { @is_party = false }
