// The angle that the slab is drawn at, in radians. It glides after the one that it's turned to.
import ./edge
import ./game

pub var angle = edge.radians(game.current_try.turn)
live angle_to_go = edge.shortest(edge.radians(game.shown_turn) - @angle)

task follow {
  run while @angle_to_go.abs() > 0.0005

  var last_frame = await Window.next_frame()
  loop {
    now = await Window.next_frame()
    @angle += @angle_to_go * (1.0 - ((last_frame - now) / 45.0).exp())
    last_frame = now
  }
}

pub fn skip() { @angle = edge.radians(game.current_try.turn) }
