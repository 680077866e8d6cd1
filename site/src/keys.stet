// The shortcuts that work anywhere on the page.
import widgets/shortcuts { Command, Listener }
import ./game
import ./study

pub type Move = turn_left | turn_right | undo | go_on | study | end_study

const open_study = Command { id: Move.study, label: "Study your last miss", keys: "s" }
const end_study = Command { id: Move.end_study, label: "Leave Study", keys: "escape" }

const play_commands: List<Command<Move>> = [
  Command { id: :turn_left, label: "Turn left", keys: "a" },
  Command { id: :turn_right, label: "Turn right", keys: "d" },
  Command { id: :undo, label: "Undo a scratch", keys: "mod+z" },
  Command { id: :go_on, label: "Press, or go on", keys: "p" },
  open_study,
]

const study_commands: List<Command<Move>> = [open_study, end_study]
pub const commands = play_commands + [end_study]

var listener = Listener()

pub fn press(event: KeyEvent) {
  chosen =
    @listener.press(event, if study.is_open { study_commands } else { play_commands }) else return
  match chosen {
    :turn_left => game.turn_by(-1)
    :turn_right => game.turn_by(1)
    :undo => game.undo_scratch()
    :go_on => if not event.repeat { game.go_on() }
    :study => study.open_latest()
    :end_study => study.close()
  }
}
