// Paints the board. Its origin is the pivot, in the middle, and its unit is the millimeter.
import browser
import ./brittle
import ./guides
import ./snapping
import ./tools { Pen, apart }
import ../borders
import ../round { Round }

pub const width = 260.0
pub const height = 240.0

// `angle` is the one that the slab is drawn at, which takes a moment to catch up with the round's.
// `seconds` is the time since the press, if the slab is broken.
pub fn paint(pen: Pen, round: Round, angle: F64, seconds: F64) {
  pixels_per_mm = F64(pen.canvas.width) / width
  pen.reset_transform()
  pen.clear_rect(0, 0, pen.canvas.width, pen.canvas.height)
  pen.scale(pixels_per_mm, pixels_per_mm)
  pen.translate(width / 2.0, height / 2.0)
  pen.line_cap = :round
  pen.line_join = :round

  if round.broken is some(broken) {
    snapping.paint(pen, round, broken, seconds)
  } else {
    paint_whole(pen, round, angle)
  }
}

fn paint_whole(pen: Pen, round: Round, angle: F64) {
  border = round.puzzle.slab.outline.points()
  guides.paint_ring(pen, angle)
  apart(pen, () => {
    pen.rotate(angle)
    brittle.paint(pen, round.puzzle.slab, round.scratch, border, angle, shows_seams: true)
    if round.previous is some(previous) {
      guides.paint_old_crack(pen, borders.crack_line(round.puzzle.slab, previous))
      brittle.paint_groove(pen, round.scratch, angle)
    }
  })

  guides.paint_edge(pen, border, angle)
}
