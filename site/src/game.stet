// The state of play, and the moves that change it. Each move lets go of the slab first, so that a
// gesture never outlives the slab or the angle that it began with.
import extra/undo { History }
import ./batches
import ./edge { Turn }
import ./feud { Feud }
import ./hand
import ./kept_try
import ./lane { LaneNumber }
import ./moving
import ./pieces
import ./progress { FeudNumber, Progress }
import ./tries { Try }
import ./scratch { Scratch }
import ./show
import ./sounds
import ./study
import ./saving
import ./vector { Vector }

// A win is saved at once, but it isn't given away until the pieces have been weighed.
var progress_before_press = Progress {}
pub live progress = if @is_in_suspense { @progress_before_press } else { saving.progress }

pub var number = saving.progress.current
var first_feud = feud_at(@number)
pub var story = @first_feud.story
pub var current_try = saving.load_try(@number, @first_feud.puzzle)
pub live straight_cut = pieces.straight_cut(@current_try.puzzle.slab, @current_try.turn)

// The angle that the slab is drawn at, in radians. It glides after the try's, or that of the miss
// that's being studied.
pub var angle = edge.radians(@current_try.turn)

pub live shown_turn = study.shown?.pressed.turn else @current_try.turn
live angle_to_go = edge.shortest(edge.radians(@shown_turn) - @angle)

task glide {
  run while @angle_to_go.abs() > 0.0005

  var last_frame = await Window.next_frame()
  loop {
    now = await Window.next_frame()
    @angle += @angle_to_go * (1.0 - ((last_frame - now) / 45.0).exp())
    last_frame = now
  }
}

// Every move goes through here, so that it's saved as soon as it's made. None is made in Study.
fn play(move: fn(edit Try)) {
  if study.is_open { return }
  before = kept_try.of(@current_try)
  move(edit @current_try)
  after = kept_try.of(@current_try)
  if after != before { saving.save_try(@number, after) }
}

var history = History<Scratch>.new()
pub live can_undo = @current_try.is_whole() and @history.can_undo()
pub live can_wipe = @current_try.is_whole() and @current_try.scratch.length() > 0

pub fn drag_pin(edit pin: Vector, toward: Vector) {
  length = @current_try.scratch.length()
  play(it => it.drag_pin(edit pin, toward))
  if @current_try.scratch.length() > length { sounds.play(:scrape) }
}

pub fn move_scratch(earlier: Scratch, distance: Vector) {
  play(it => it.move_scratch(earlier, distance))
}

// Makes one step for Undo, out of all that has changed since the scratch was like this.
pub fn remember(before: Scratch) {
  if before != @current_try.scratch { @history.record(before) }
}

pub fn turn_to(turn: Turn) {
  hand.let_go()
  click_into(turn)
}

// Turns the slab without letting go of it.
pub fn click_into(turn: Turn) {
  if @current_try.is_whole() and turn != @current_try.turn { sounds.play(:notch) }
  play(it => it.turn_to(turn))
}

pub fn turn_by(notches: Int) { turn_to(edge.wrap(@current_try.turn + notches)) }

pub fn wipe() {
  hand.let_go()
  moving.turn_off()
  before = copy @current_try.scratch
  play(it => it.wipe())
  remember(before)
}

pub fn undo_scratch() {
  hand.let_go()
  var scratch = @current_try.scratch
  if not (@current_try.is_whole() and @history.undo(edit scratch)) { return }
  play(it => it.restore(scratch))
  if not @can_wipe { moving.turn_off() }
}

// One Undo has to bring back the player's scratch, so this is a step even if it's the same one.
pub fn go_from_studied() {
  index = study.shown?.index else return
  study.close()
  @history.record(@current_try.scratch)
  play(it => it.go_from(index))
}

// The time since the press, which stops when the show is over.
pub var seconds = 0.0
pub live is_judged = not @current_try.is_whole() and @seconds >= show.Act.reacting.start
pub live is_in_suspense = not @current_try.is_whole() and not @is_judged
pub live is_at_peace = @is_judged and @current_try.is_won()

// The shares that the cards show, which outside Study are the latest that the neighbors have seen.
pub live judged_shares = if study.is_open {
  study.shown?.broken.shares()
} else if @is_judged {
  @current_try.broken?.shares()
} else {
  @current_try.previous?.shares()
}

task run_show {
  run while not @current_try.is_whole()

  var last_frame = await Window.next_frame()
  while @seconds < show.length {
    now = await Window.next_frame()
    @seconds = min(@seconds + (now - last_frame) / 1000.0, show.length)
    last_frame = now
  }
}

pub fn skip_to_verdict() { @seconds = max(@seconds, show.Act.reacting.start) }

task sound_crack {
  run while not @current_try.is_whole() and @seconds >= show.Act.cracking.start

  if @is_in_suspense {
    sounds.play(:crack(show.Act.cracking.end - show.Act.cracking.start))
  }
}

task sound_verdict {
  run while @is_judged

  sounds.play(if @is_at_peace { :cheer } else { :grumble })
}

fn press() {
  hand.let_go()
  moving.turn_off()
  if not @current_try.is_whole() { return }
  play(it => it.press())
  @progress_before_press = saving.progress
  if @current_try.is_won() { saving.save_stars(@number, @current_try.stars()) }

  @seconds = if Window.matches_media("(prefers-reduced-motion: reduce)") {
    show.length
  } else {
    0.0
  }
}

pub fn try_again() { play(it => it.mend()) }

// Takes whichever step comes next.
pub fn go_on() {
  if @is_at_peace { open_next() } else if @is_judged { try_again() } else { press() }
}

// A hint is most wanted just after a miss, so it puts the pieces back together first.
pub fn hint() {
  hand.let_go()
  moving.turn_off()
  try_again()
  before = copy @current_try.scratch
  play(it => it.hint())
  remember(before)
}

fn feud_at(place: FeudNumber) -> Feud {
  if LaneNumber.of(place) is some(on_lane) {
    lane.open(on_lane)
  } else {
    batches.open(place - lane.feud_count)
  }
}

pub fn open(chosen: FeudNumber) {
  hand.let_go()
  moving.turn_off()
  study.close()
  opened = feud_at(chosen)
  @number = chosen
  @story = opened.story
  @current_try = saving.load_try(chosen, opened.puzzle)
  @angle = edge.radians(@current_try.turn)
  @history.clear()
  saving.save_open_feud(chosen)
}

// Picking the feud that's already open changes nothing.
pub fn visit(chosen: FeudNumber) {
  if chosen != @number { open(chosen) }
}

pub live is_on_lane = @number <= lane.feud_count

// There's a party when no feud is left on the lane.
pub var is_party = false

fn open_next() {
  if not @is_on_lane { return open(@progress.next_batch()) }
  if @progress.next_on_lane(@number) is some(next) { open(next) } else { @is_party = true }
}

pub fn end_party() { @is_party = false }
