// Each kind of nut has its own shape as well as its own color. None is drawn past its footprint.
import browser
import math { tau }
import ./tools { Pen, apart, fill, glow, stroke }
import ../slab { Nut, NutKind }
import ../vector { Vector }

// `angle` is how far the slab is turned, so that the light can stay at the top left of the screen.
pub fn paint(pen: Pen, nut: Nut, angle: F64) {
  light = Vector { x: -2.0, y: -2.6 }.turned(-angle - nut.tilt)
  apart(pen, () => {
    pen.translate(nut.center.x, nut.center.y)
    pen.rotate(nut.tilt)
    trace_shape(pen, nut.kind)
    stroke(pen, "#7a2f0024", 4.4)
    stroke(pen, "#7a2f0040", 2.2)
    match nut.kind {
      :peanut => paint_peanut(pen, light)
      :almond => paint_almond(pen, light)
      :pistachio => paint_pistachio(pen, light)
    }

    trace_shape(pen, nut.kind)
    glow(pen, light, 4.6, [(0.0, "#ffffff70"), (1.0, "#ffffff00")])
    stroke(pen, "#4a1c0099", 0.4)
  })
}

fn trace_shape(pen: Pen, kind: NutKind) {
  pen.begin_path()
  for step in 0..40 {
    around = F64(step) * tau / 40.0
    along = around.cos()
    girth = match kind {
      :peanut => 1.0 - 0.26 * (-9.0 * along * along).exp()
      :almond => min(1.0, 0.86 - 0.36 * along)
      :pistachio => 0.94 - 0.06 * along
    }

    pen.line_to(kind.length * along, kind.width * girth * around.sin())
  }

  pen.close_path()
}

fn paint_peanut(pen: Pen, light: Vector) {
  glow(pen, light, 13.0, [(0.0, "#fff6dc"), (0.55, "#f5dcaa"), (1.0, "#cf9f5e")])
  for x in [-6.4, -4.0, -1.6, 1.6, 4.0, 6.4] {
    for y in [-2.2, 0.0, 2.2] {
      pen.begin_path()
      pen.ellipse(x, y, 0.65, 0.4, 0, 0, tau)
      fill(pen, "#b07c3a66")
    }
  }
}

fn paint_almond(pen: Pen, light: Vector) {
  glow(pen, light, 14.0, [(0.0, "#a9552b"), (0.5, "#7d3416"), (1.0, "#4f1c09")])
  for bow in [-7.0, -3.6, 0.0, 3.6, 7.0] {
    pen.begin_path()
    pen.move_to(-9.4, bow * 0.22)
    pen.quadratic_curve_to(-3.0, bow, 9.2, bow * 0.08)
    stroke(pen, "#3a120466", 0.42)
  }
}

fn paint_pistachio(pen: Pen, light: Vector) {
  glow(pen, light, 11.0, [(0.0, "#cfe57c"), (0.5, "#8dba45"), (1.0, "#4f7d26")])

  // A scrap of its purple skin is left at one end.
  apart(pen, () => {
    pen.clip()
    pen.begin_path()
    pen.ellipse(-6.6, 2.0, 3.4, 5.4, -0.5, 0, tau)
    fill(pen, "#7b3b58b0")
  })

  pen.begin_path()
  pen.move_to(-3.0, -0.4)
  pen.quadratic_curve_to(2.0, -1.2, 6.4, 0.0)
  stroke(pen, "#3f681c88", 0.42)
}
