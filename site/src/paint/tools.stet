// Short ways to draw the shapes that every picture here uses.
import browser
import math { tau }
import ../vector { Vector }

pub type Pen = CanvasRenderingContext2D

pub fn trace_line(pen: Pen, points: [Vector]) {
  pen.begin_path()
  for point in points { pen.line_to(point.x, point.y) }
}

pub fn trace_circle(pen: Pen, center: Vector, radius: F64) {
  pen.begin_path()
  pen.arc(center.x, center.y, radius, 0, tau)
}

pub fn fill(pen: Pen, color: Str) {
  pen.fill_style = color
  pen.fill()
}

pub fn stroke(pen: Pen, color: Str, width: F64) {
  pen.stroke_style = color
  pen.line_width = width
  pen.stroke()
}

pub fn dash(pen: Pen, color: Str, width: F64, on: F64, off: F64) {
  pen.set_line_dash([on, off])
  stroke(pen, color, width)
  pen.set_line_dash(List<F64>())
}

// Fills the path with colors that go from a center out to a radius.
pub fn glow(pen: Pen, center: Vector, radius: F64, stops: [(F64, Str)]) {
  gradient = pen.create_radial_gradient(center.x, center.y, 0, center.x, center.y, radius)
  for (offset, color) in stops { gradient.add_color_stop(offset, color) }
  pen.fill_style = gradient
  pen.fill()
}

// Fills a whole-height strip with colors that go from left to right.
pub fn shade(pen: Pen, left: F64, right: F64, top: F64, bottom: F64, stops: [(F64, Str)]) {
  gradient = pen.create_linear_gradient(left, 0, right, 0)
  for (offset, color) in stops { gradient.add_color_stop(offset, color) }
  pen.fill_style = gradient
  pen.fill_rect(left, top, right - left, bottom - top)
}

// Casts a soft shadow from the path. A canvas's own blur is too slow to use on every frame.
pub fn shadow(pen: Pen) {
  for width in [7.0, 4.6, 2.6, 1.0] { stroke(pen, "#0d05001c", width) }
  fill(pen, "#0d050066")
}

// Draws something, and then puts the pen back as it was.
pub fn apart(pen: Pen, draw: fn()) {
  pen.save()
  draw()
  pen.restore()
}
