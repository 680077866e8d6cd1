// Paints a slab, or a piece of one, in the slab's own millimeters.
import browser
import math { tau }
import ./nuts
import ./tools { Pen, apart, fill, glow, shadow, stroke, trace_circle, trace_line }
import ../crack
import ../scratch { Scratch, groove_radius }
import ../slab { Bubble, Slab, max_radius }
import ../vector { Vector }

// Paints as much of the slab as is inside `border`. The pen has already been turned by `angle`.
pub fn paint(
  pen: Pen,
  slab: Slab,
  scratch: Scratch,
  border: [Vector],
  angle: F64,
  shows_seams: Bool = false,
) {
  light = toward_light(angle)
  paint_underside(pen, border, light)
  apart(pen, () => {
    trace_border(pen, border)
    pen.clip()
    paint_sugar(pen, slab, border, light)
    if shows_seams { paint_seams(pen, slab, angle) }
    paint_scratch(pen, scratch, angle)
    for bubble in slab.bubbles { paint_bubble(pen, bubble, light) }
    for nut in slab.nuts { nuts.paint(pen, nut, angle) }
  })
}

// This points to the top left of the screen, however the slab is turned.
fn toward_light(angle: F64) -> Vector { Vector { x: -0.6, y: -0.8 }.turned(-angle) }

fn trace_border(pen: Pen, border: [Vector]) {
  trace_line(pen, border)
  pen.close_path()
}

fn paint_underside(pen: Pen, border: [Vector], light: Vector) {
  apart(pen, () => {
    pen.translate(-4.0 * light.x, -4.0 * light.y)
    trace_border(pen, border)
    shadow(pen)
    pen.translate(2.2 * light.x, 2.2 * light.y)
    trace_border(pen, border)
    fill(pen, "#8a3d06")
  })
}

fn paint_sugar(pen: Pen, slab: Slab, border: [Vector], light: Vector) {
  glow(pen, light * 32.0, 150.0, [(0.0, "#f9c24e"), (0.45, "#eb9f28"), (1.0, "#c56a10")])

  // The pour left faint rings as it spread.
  for size in [0.3, 0.52, 0.7, 0.85] {
    trace_border(pen, slab.outline.points().map(point => point * size))
    stroke(pen, "#fff0b80d", 6.0)
    stroke(pen, "#fff0b80d", 2.5)
  }

  // The sugar is darker where it thins out, and its edge shines on the side toward the light.
  trace_border(pen, border)
  for width in [15.0, 10.0, 6.0, 3.0] { stroke(pen, "#a8480018", width) }
  shine =
    pen.create_linear_gradient(light.x * 95.0, light.y * 95.0, -light.x * 30.0, -light.y * 30.0)
  shine.add_color_stop(0, "#fff6d8e0")
  shine.add_color_stop(1, "#ffe9a830")
  pen.stroke_style = shine
  pen.line_width = 2.0
  pen.stroke()
}

// Shows the seams that a crack could take, which are those within reach of the table's edge.
fn paint_seams(pen: Pen, slab: Slab, angle: F64) {
  (corners, outward) = (slab.mosaic.corners, Vector.polar(1.0, -angle))
  apart(pen, () => {
    clip_out(pen, slab.bubbles)
    pen.begin_path()
    for seam in slab.mosaic.seams {
      if seam.middle.dot(outward).abs() > F64(crack.reach) { continue }
      pen.move_to(corners[seam.from].at.x, corners[seam.from].at.y)
      pen.line_to(corners[seam.to].at.x, corners[seam.to].at.y)
    }

    // Thousands of round ends would be slow to draw.
    pen.line_cap = :butt
    stroke(pen, "#7a2f003c", 0.45)
  })
}

// Bubbles are clear, so anything that's painted under them would dull them.
fn clip_out(pen: Pen, bubbles: [Bubble]) {
  trace_circle(pen, Vector {}, max_radius)
  for bubble in bubbles {
    pen.move_to(bubble.center.x + bubble.radius, bubble.center.y)
    pen.arc(bubble.center.x, bubble.center.y, bubble.radius, 0, tau)
  }

  pen.clip(:evenodd)
}

// The pale band is all the sugar that the scratch has weakened.
fn paint_scratch(pen: Pen, scratch: Scratch, angle: F64) {
  trace_nicks(pen, scratch.nicks, Vector {})
  stroke(pen, "#fff3cf99", 2.0 * groove_radius)
  paint_groove(pen, scratch, angle)
}

// The white line down the middle of a scratch.
pub fn paint_groove(pen: Pen, scratch: Scratch, angle: F64) {
  trace_nicks(pen, scratch.nicks, toward_light(angle) * 0.6)
  stroke(pen, "#8a3d06cc", 1.3)
  trace_nicks(pen, scratch.nicks, Vector {})
  stroke(pen, "#ffffff", 1.3)
}

// A stroke's nicks spread this far apart where they're pushed around the smallest nut.
const widest_gap = 2.9

fn trace_nicks(pen: Pen, nicks: [Vector], shift: Vector) {
  pen.begin_path()
  for index, nick in nicks {
    point = nick + shift
    is_joined = index > 0 and nick.is_within(widest_gap, nicks[index - 1])

    // A line of no length isn't drawn, so a nick by itself starts a hair to one side.
    if not is_joined { pen.move_to(point.x + 0.01, point.y) }
    pen.line_to(point.x, point.y)
  }
}

fn paint_bubble(pen: Pen, bubble: Bubble, light: Vector) {
  (center, radius) = (bubble.center, bubble.radius)
  trace_circle(pen, center, radius)
  glow(pen, center + light * (radius * 0.3), radius * 1.3, [
    (0.0, "#b85e0c55"), (0.6, "#ffe08a77"), (1.0, "#fff8dcee"),
  ])
  stroke(pen, "#9a4a08aa", 0.45)
  trace_circle(pen, center + light * (radius * 0.5), radius * 0.2)
  fill(pen, "#ffffffe0")
}
