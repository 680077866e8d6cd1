// Undo, which steps back through the scratches that the player has had since the feud was opened.
import extra/undo { History }
import ./game
import ./scratch { Scratch }

var steps = History<Scratch>.new()
pub live can_undo = game.current_try.is_whole() and @steps.can_undo()

// Makes one step out of all that has changed since the scratch was like this, if anything has.
pub fn remember(before: Scratch) {
  if before != game.current_try.scratch { @steps.record(before) }
}

// Makes a step back to the scratch as it is now, even if it then doesn't change.
pub fn remember_now() { @steps.record(game.current_try.scratch) }

pub fn step_back() {
  var scratch = game.current_try.scratch
  if @can_undo and @steps.undo(edit scratch) { game.change(it => it.restore(scratch)) }
}

pub fn clear() { @steps.clear() }
