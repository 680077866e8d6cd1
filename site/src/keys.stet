// The shortcuts that work anywhere on the page.
import widgets/shortcuts { Command, Listener }
import ./game

pub type Move = turn_left | turn_right | undo | go_on

pub const commands: List<Command<Move>> = [
  Command { id: :turn_left, label: "Turn left", keys: "a" },
  Command { id: :turn_right, label: "Turn right", keys: "d" },
  Command { id: :undo, label: "Undo a scratch", keys: "mod+z" },
  Command { id: :go_on, label: "Press, or go on", keys: "p" },
]

var listener = Listener()

pub fn press(event: KeyEvent) {
  chosen = @listener.press(event, commands) else return
  match chosen {
    :turn_left => game.turn_by(-1)
    :turn_right => game.turn_by(1)
    :undo => game.undo_scratch()
    :go_on => if not event.repeat { game.go_on() }
  }
}
