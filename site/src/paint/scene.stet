// Paints the board. Its origin is the pivot, in the middle, and its unit is the millimeter.
import browser
import ./brittle
import ./guides
import ./snapping
import ./tools { Pen, apart }
import ../borders
import ../miss { Miss, Reason }
import ../pieces { Break }
import ../scratch { Scratch }
import ../slab { Slab }
import ../tries { Try }
import ../vector { Vector }

pub const width = 260.0
pub const height = 240.0

// `angle` is the one that the slab is drawn at, which takes a moment to catch up with the try's.
// `seconds` is the time since the press, if the slab is broken.
pub fn paint(pen: Pen, played: Try, angle: F64, seconds: F64) {
  clear(pen)
  if played.broken is some(broken) {
    snapping.paint(pen, played, broken, seconds)
  } else {
    paint_whole(pen, played.puzzle.slab, played.scratch, played.previous, angle)
  }
}

pub fn paint_study(pen: Pen, miss: Miss, spot: Vector?, reason: Reason?, angle: F64) {
  clear(pen)
  paint_whole(pen, miss.puzzle.slab, miss.pressed.scratch, miss.broken, angle)
  apart(pen, () => {
    pen.rotate(angle)
    if reason is some(:other_way(steps, _)) {
      guides.paint_other_way(pen, borders.line_along(miss.puzzle.slab, steps))
    }

    if spot is some(point) { guides.paint_spot(pen, point) }
  })
}

fn clear(pen: Pen) {
  pixels_per_mm = F64(pen.canvas.width) / width
  pen.reset_transform()
  pen.clear_rect(0, 0, pen.canvas.width, pen.canvas.height)
  pen.scale(pixels_per_mm, pixels_per_mm)
  pen.translate(width / 2.0, height / 2.0)
  pen.line_cap = :round
  pen.line_join = :round
}

fn paint_whole(pen: Pen, slab: Slab, scratch: Scratch, cracked: read Break?, angle: F64) {
  border = slab.outline.points()
  guides.paint_ring(pen, angle)
  apart(pen, () => {
    pen.rotate(angle)
    brittle.paint(pen, slab, scratch, border, angle, shows_seams: true)
    if cracked is some(broken) {
      guides.paint_old_crack(pen, borders.crack_line(slab, broken))
      brittle.paint_groove(pen, scratch, angle)
    }
  })

  guides.paint_edge(pen, border, angle)
}
