// The room from above: a wooden table on the left, and the tiled floor below it on the right.
import browser
import math { tau }
import random { Rng }
import ./tools { Pen, apart, shade, stroke, trace_line }
import ../vector { Vector }

pub const width = 2200.0
pub const height = 1200.0

const edge_x = width / 2.0
const plank_width = 220.0
const tile_size = 84.0

pub fn paint(pen: Pen) {
  var rng = random.new(7)
  paint_floor(pen, edit rng)
  for index in 0..5 { paint_plank(pen, F64(index) * plank_width, edit rng) }

  // The table's rounded edge catches the light.
  shade(pen, edge_x - 22.0, edge_x, 0.0, height, [
    (0.0, "#ffd9a000"), (0.55, "#ffd9a055"), (0.8, "#7a452299"), (1.0, "#2a1408"),
  ])
}

fn paint_floor(pen: Pen, edit rng: Rng) {
  pen.fill_style = "#173336"
  pen.fill_rect(0, 0, width, height)
  pen.save()
  pen.translate(edge_x, height / 2.0)
  pen.rotate(tau / 8.0)
  for row in -16..8 {
    for column in -8..16 {
      lightness = (if (row + column) % 2 == 0 { 24.0 } else { 29.0 }) + 1.6 * rng.float()
      pen.fill_style = "hsl(180 30% {lightness}%)"
      pen.fill_rect(F64(column) * tile_size, F64(row) * tile_size, tile_size - 2.0, tile_size - 2.0)
    }
  }

  pen.restore()
  shade(pen, edge_x, edge_x + 260.0, 0.0, height, [
    (0.0, "#041012cc"), (0.4, "#04101255"), (1.0, "#04101200"),
  ])
}

fn paint_plank(pen: Pen, left: F64, edit rng: Rng) {
  pen.save()
  pen.begin_path()
  pen.rect(left, 0, plank_width, height)
  pen.clip()
  pen.fill_style = "hsl(22 42% {27.0 + 5.0 * rng.float()}%)"
  pen.fill_rect(left, 0, plank_width, height)

  // The lines in one plank sway together, as wood grain does.
  (phase, knot_y) = (rng.float() * tau, rng.float() * height)
  for _ in 0..110 {
    x = left - 20.0 + (plank_width + 40.0) * rng.float()
    trace_line(
      pen,
      List.filled_by(61, step => grain_point(x, left, F64(step) * 20.0, phase, knot_y)),
    )
    tint = if rng.chance(0.6) { "40 16 4" } else { "214 150 96" }
    stroke(pen, "rgb({tint} / {0.03 + 0.12 * rng.float()})", 0.6 + 3.0 * rng.float() * rng.float())
  }

  shade(pen, left, left + 5.0, 0.0, height, [
    (0.0, "#1c0c04"), (0.5, "#1c0c0488"), (1.0, "#ffd9a014"),
  ])
  pen.restore()
}

fn grain_point(x: F64, left: F64, y: F64, phase: F64, knot_y: F64) -> Vector {
  (across, along) = ((x - left) / plank_width - 0.5, (y - knot_y) / 170.0)
  bulge = 90.0 * across * (-along * along - 9.0 * across * across).exp()
  Vector { x: x + bulge + 7.0 * (y / 190.0 + phase + x / 110.0).sin(), y }
}
