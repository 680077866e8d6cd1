// One of a try's misses, broken again so that it can be studied.
import ./edge
import ./pieces { Break }
import ./puzzle { Answer, Puzzle }
import ./round { Round }
import ./scratch { groove_radius, nick_length }

pub type Miss {
  pub readonly puzzle: Frozen<Puzzle>,
  // Its place among the round's misses, and the number of the press that made it.
  pub readonly index: Size,
  pub readonly press: Int,
  pub readonly pressed: Answer,
  pub readonly broken: Break,
}
  claim pieces.snap(@puzzle.slab, @pressed.scratch, @pressed.turn) == some(@broken)

// Returns none if the round has no such miss.
pub fn recall(played: Round, index: Int) -> Miss? {
  claim (result is none) == not (0 <= index < played.misses.size)
  claim if result is some(found) {
    identical((found.puzzle, found.pressed), (played.puzzle, played.misses[index]))
  }

  pressed = try played.misses.get(index)
  broken = pieces.snap(played.puzzle.slab, pressed.scratch, pressed.turn)
    else panic("it broke when it was pressed")
  press = played.presses - (played.misses.size - 1 - index)
  Miss { puzzle: played.puzzle, index, press, pressed, broken }
}

// A nick is used if it reaches a seam of the crack.
fn Miss.used_length(self) -> Int {
  middles = @broken.crack.map(step => @puzzle.slab.mosaic.seams[step.tag].middle)
  nick_length * @pressed.scratch.nicks.count(nick => middles.any(middle => middle.is_within(groove_radius, nick)))
}

pub fn Miss.summary(self) -> Text {
  heading = "Press {@press}, at {@pressed.turn * edge.degrees_per_notch}°."
  length = @pressed.scratch.length()
  if length == 0 { heading } else { "{heading} The crack used {@used_length()} of your {length} mm." }
}
