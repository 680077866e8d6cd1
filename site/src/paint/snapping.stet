// Paints what follows a press: the slab bends and cracks, and its pieces go to the scales.
import browser
import ./brittle
import ./scales
import ./tools { Pen, apart, glow, shade, stroke, trace_circle, trace_line }
import ../acts { Act }
import ../borders
import ../edge { Side }
import ../pieces { Break }
import ../slab { NutKind, max_radius }
import ../tries { Try }
import ../vector { Vector }

pub fn paint(pen: Pen, played: Try, broken: Break, seconds: F64) {
  if seconds < Act.parting.start {
    paint_strain(pen, played, seconds)
    paint_crack(pen, played, broken, Act.cracking.progress(seconds))
  } else {
    for side in Side.all { paint_scale(pen, played, broken, side, seconds) }
    for side in Side.all { paint_piece(pen, played, broken, side, seconds) }
  }
}

// The slab trembles, and the overhang darkens as it dips.
fn paint_strain(pen: Pen, played: Try, seconds: F64) {
  (angle, bend) = (edge.radians(played.turn), Act.bending.eased(seconds))
  border = played.puzzle.slab.outline.points()
  apart(pen, () => {
    pen.translate(0.35 * bend * (seconds * 110.0).sin(), 0)
    pen.rotate(angle)
    brittle.paint(pen, played.puzzle.slab, played.scratch, border, angle)
    trace_line(pen, border)
    pen.clip()
    pen.rotate(-angle)
    shade(pen, 0.0, max_radius, -max_radius, max_radius, [
      (0.0, "#40140000"),
      (1.0, "rgb(64 20 0 / {0.4 * bend})"),
    ])
  })
}

fn paint_crack(pen: Pen, played: Try, broken: Break, progress: F64) {
  line = borders.crack_line(played.puzzle.slab, broken)
  count = (F64(line.size) * progress).to_int_clamped(0, line.size)
  if count == 0 { return }
  apart(pen, () => {
    pen.rotate(edge.radians(played.turn))
    trace_line(pen, line[..count])
    stroke(pen, "#fffbe6bb", 2.6)
    stroke(pen, "#3d1600", 1.0)
    trace_circle(pen, line[count - 1], 8.0)
    glow(pen, line[count - 1], 8.0, [(0.0, "#ffffff"), (1.0, "#ffffff00")])
  })
}

fn direction(side: Side) -> F64 {
  if side == :on_table { -1.0 } else { 1.0 }
}

fn plate_center(side: Side) -> Vector { Vector { x: 64.0 * direction(side), y: -26.0 } }

fn paint_scale(pen: Pen, played: Try, broken: Break, side: Side, seconds: F64) {
  arrival = Act.carrying.eased(seconds)
  if arrival == 0.0 { return }
  kinds = NutKind.all.filter(kind => played.puzzle.slab.nuts.any(nut => nut.kind == kind))
  apart(pen, () => {
    pen.global_alpha = arrival
    pen.translate(plate_center(side).x, plate_center(side).y + 20.0 * (1.0 - arrival))
    scales.paint(pen, broken.pieces.on(side).share, kinds, seconds)
  })
}

fn paint_piece(pen: Pen, played: Try, broken: Break, side: Side, seconds: F64) {
  (gap, carried) = (Act.parting.eased(seconds), Act.carrying.eased(seconds))
  border = borders.border(played.puzzle.slab, broken, side)
  middle = borders.middle(border)
  home = middle.turned(edge.radians(played.turn)) + Vector { x: 6.0 * gap * direction(side) }
  place = home + (plate_center(side) - home) * carried
  size = 1.0 - 0.42 * carried
  angle = edge.radians(played.turn) + 0.03 * gap * direction(side)
  apart(pen, () => {
    pen.translate(place.x, place.y)
    pen.scale(size, size)
    pen.rotate(angle)
    pen.translate(-middle.x, -middle.y)
    brittle.paint(pen, played.puzzle.slab, played.scratch, border, angle)
  })
}
