// What the player does to a try with a button or a shortcut. Whatever can change the scratch or the
// angle lets go of the slab first, so that a drag never carries on across such a change.
import ./edge { Turn }
import ./game
import ./hand
import ./history
import ./mode
import ./saving
import ./show
import ./tries { Try }
import ./visits

pub fn turn_to(turn: Turn) {
  hand.let_go()
  hand.click_into(turn)
}

pub fn turn_by(notches: Int) { turn_to(edge.wrap(game.current_try.turn + notches)) }

// Whether there's a scratch to wipe or move, on a whole slab.
pub live has_scratch = game.current_try.is_whole() and game.current_try.scratch.length() > 0

pub fn toggle_move() {
  if mode.is_moving { return hand.switch_to(:scratching) }
  if not @has_scratch { return }
  hand.switch_to(:moving)
  Window.focus("slab")
}

pub fn undo() {
  hand.let_go()
  history.step_back()
  if not @has_scratch { hand.switch_to(:scratching) }
}

pub fn wipe() { replace_scratch(it => it.wipe()) }

// A hint is most wanted just after a miss, so it puts the pieces back together first.
pub fn hint() {
  replace_scratch(it => {
    it.mend()
    it.hint()
  })
}

// This ends Move, and is one step for Undo if the scratch changes.
fn replace_scratch(make_change: fn(edit Try)) {
  hand.switch_to(:scratching)
  before = copy game.current_try.scratch
  game.change(make_change)
  history.remember(before)
}

// Takes whichever step comes next: Next feud, Try again or Press.
pub fn go_on() {
  if show.is_at_peace {
    visits.open_next()
  } else if show.is_judged {
    game.change(it => it.mend())
  } else if game.current_try.is_whole() {
    press()
  }
}

fn press() {
  hand.switch_to(:scratching)
  game.change(it => it.press())
  show.start()
  if game.current_try.is_won() { saving.save_stars(game.number, game.current_try.stars()) }
}
