// The shortcuts that work anywhere on the page.
import widgets/shortcuts { Command, Listener }
import ./hand
import ./mode { Mode }
import ./player
import ./study
import ./vector { Vector }

pub type Shortcut = turn_left | turn_right | move | undo | go_on | study | leave

const open_study = Command { id: Shortcut.study, label: "Study your last miss", keys: "s" }
const leave = Command { id: Shortcut.leave, label: "Leave Study or Move", keys: "escape" }

const play_commands: List<Command<Shortcut>> = [
  Command { id: :turn_left, label: "Turn left", keys: "a" },
  Command { id: :turn_right, label: "Turn right", keys: "d" },
  Command { id: :move, label: "Move the scratch", keys: "m" },
  Command { id: :undo, label: "Undo a scratch or a move", keys: "mod+z" },
  Command { id: :go_on, label: "Press, or go on", keys: "p" },
  open_study,
]

const study_commands: List<Command<Shortcut>> = [open_study, leave]
pub const commands = play_commands + [leave]

table offered_in(current: Mode) -> [Command<Shortcut>] {
  :scratching     => play_commands
  :moving         => commands
  :studying(_, _) => study_commands
}

var listener = Listener()

// How far an arrow goes on the screen, in millimeters. It's none for any other key.
pub fn arrow_step(event: KeyEvent) -> Vector? {
  if event.ctrl or event.alt or event.meta { return none }
  step = if event.shift { 1.0 } else { 5.0 }
  match event.key {
    "ArrowLeft" => Vector { x: -step }
    "ArrowRight" => Vector { x: step }
    "ArrowUp" => Vector { y: -step }
    "ArrowDown" => Vector { y: step }
    else => none
  }
}

pub fn press(event: KeyEvent) {
  if mode.is_moving and arrow_step(event) is some(step) {
    hand.nudge_scratch(step)
    return event.prevent_default()
  }

  chosen = @listener.press(event, offered_in(mode.current)) else return
  match chosen {
    :turn_left => player.turn_by(-1)
    :turn_right => player.turn_by(1)
    :move => if not event.repeat { player.toggle_move() }
    :undo => player.undo()
    :go_on => if not event.repeat { player.go_on() }
    :study => study.open_latest()
    :leave => hand.switch_to(:scratching)
  }
}
