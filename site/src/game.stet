// The state of play, and everything that a player can do to it.
import ./edge { Turn }
import ./lane
import ./round { Round }

pub var round = Round(lane.open(2).puzzle)

// The angle that the slab is drawn at, in radians. It glides after the round's.
pub var angle = 0.0

task glide {
  restart on @round.turn

  target = edge.radians(@round.turn)
  var last_frame = await Window.next_frame()
  while edge.shortest(target - @angle).abs() > 0.002 {
    now = await Window.next_frame()
    @angle += edge.shortest(target - @angle) * (1.0 - ((last_frame - now) / 45.0).exp())
    last_frame = now
  }

  @angle = target
}

pub fn turn_to(turn: Turn) { @round.turn_to(turn) }
pub fn turn_by(notches: Int) { turn_to(edge.wrap(@round.turn + notches)) }
