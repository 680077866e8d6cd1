// The show that a press sets off: its clock, its sounds, and what has been given away so far.
import ./acts { Act }
import ./game
import ./progress { Progress }
import ./saving
import ./sounds

// The time since the press, which stops when the show is over.
pub var seconds = 0.0
pub live is_judged = not game.current_try.is_whole() and @seconds >= Act.reacting.start
pub live is_in_suspense = not game.current_try.is_whole() and not @is_judged
pub live is_at_peace = @is_judged and game.current_try.is_won()

// A win is saved at once, but it isn't given away until the pieces have been weighed.
var progress_before_press = Progress {}
pub live progress = if @is_in_suspense { @progress_before_press } else { saving.progress }

// This has to come before a win's stars are saved.
pub fn start() {
  @progress_before_press = saving.progress
  @seconds = if Window.matches_media("(prefers-reduced-motion: reduce)") {
    acts.length
  } else {
    0.0
  }
}

pub fn skip_to_verdict() { @seconds = max(@seconds, Act.reacting.start) }

task run_clock {
  run while not game.current_try.is_whole()

  var last_frame = await Window.next_frame()
  while @seconds < acts.length {
    now = await Window.next_frame()
    @seconds = min(@seconds + (now - last_frame) / 1000.0, acts.length)
    last_frame = now
  }
}

task sound_crack {
  run while not game.current_try.is_whole() and @seconds >= Act.cracking.start

  if @is_in_suspense { sounds.play(:crack(Act.cracking.end - Act.cracking.start)) }
}

task sound_verdict {
  run while @is_judged

  sounds.play(if @is_at_peace { :cheer } else { :grumble })
}
