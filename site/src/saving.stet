// All that the browser keeps: the progress, each feud's try, and Mute. A write that it refuses
// lasts as long as the page, and `write_what_waits` makes it again.
import json
import storage
import ./kept_try { KeptTry }
import ./progress { FeudNumber, Progress }
import ./puzzle { Puzzle }
import ./tries { Stars, Try }

const progress_key = "progress"
live progress_slot = storage.slot(progress_key, Progress {})
live mute_slot = storage.slot("muted", false)

// The text of each try that hasn't been written yet. It's none for a try that has ended.
var waiting_tries = Map<Int, Text?>()

// Each try has a key of its own, so one that's damaged spoils no other, and tabs on different feuds
// don't write over each other.
fn try_key(number: Int) -> Text { "try/{number}" }

pub live progress = @progress_slot.value
pub live is_muted = @mute_slot.value

// The try that's under way, or else a blank one.
pub fn load_try(number: FeudNumber, given: Puzzle) -> Try {
  text = @waiting_tries.get(number) else Storage.get(:local, try_key(number))
  kept = json.try_decode<KeptTry>(text else return Try(given)) else return Try(given)
  kept_try.take_up(given, kept) else Try(given)
}

pub fn save_try(open_feud: FeudNumber, kept: KeptTry?) {
  @waiting_tries[open_feud] = kept.map(it => json.encode(it))
  write_what_waits(open_feud)
}

pub fn save_stars(open_feud: FeudNumber, stars: Stars) {
  change_progress(open_feud, it => it.record(open_feud, stars))
}

pub fn save_open_feud(open_feud: FeudNumber) {
  change_progress(open_feud, it => it.current = open_feud)
}

pub fn toggle_mute() { @mute_slot.set(not @is_muted) }

// The stars get any room first, and no try is saved ahead of one. A try that has ended never has to
// wait, since removing it only makes room.
fn write_what_waits(open_feud: FeudNumber) {
  write_waiting_progress(open_feud)
  is_star_waiting = @progress_slot.has_failed and not stored_progress().has_stars_of(@progress)
  for number, text in copy @waiting_tries {
    if is_star_waiting and text is not none { continue }
    if Storage.set(:local, try_key(number), text) { _ = @waiting_tries.swap_remove(number) }
  }

  if @mute_slot.has_failed { @mute_slot.set(@is_muted) }
}

fn change_progress(open_feud: FeudNumber, change: pure fn(edit Progress)) {
  @progress_slot.change(change)
  write_waiting_progress(open_feud)
}

// A slot keeps a value that the browser refused, but doesn't try it again, or take in what other
// tabs save meanwhile.
fn write_waiting_progress(open_feud: FeudNumber) {
  if not @progress_slot.has_failed { return }
  var merged = Progress { ..@progress, current: open_feud }
  merged.add_stars_of(stored_progress())
  @progress_slot.set(merged)
}

fn stored_progress() -> Progress {
  text = Storage.get(:local, progress_key) else return Progress {}
  json.try_decode<Progress>(text) else Progress {}
}
