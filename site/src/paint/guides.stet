// The marks that help a player aim: the ring that turns the slab, and the lines along the edge.
import browser
import math { tau }
import ./tools { Pen, apart, dash, fill, shade, stroke, trace_circle, trace_line }
import ../crack
import ../edge
import ../vector { Vector }

const ring_radius = 110.0

pub fn paint_ring(pen: Pen, angle: F64) {
  trace_circle(pen, Vector {}, ring_radius)
  stroke(pen, "#1a0d0540", 9.0)
  for notch in 0..edge.notch_count {
    around = angle + edge.radians(notch)
    trace_line(pen, [
      Vector.polar(ring_radius - 1.6, around),
      Vector.polar(ring_radius + 1.6, around),
    ])
    stroke(pen, "#fff3dc88", 0.5)
  }

  for quarter in 0..4 { paint_knob(pen, angle + (F64(quarter) + 0.5) * tau / 4.0) }
}

fn paint_knob(pen: Pen, around: F64) {
  apart(pen, () => {
    pen.rotate(around)
    pen.translate(ring_radius, 0)
    pen.begin_path()
    pen.round_rect(-4.8, -10.0, 9.6, 20.0, 4.8)
    fill(pen, "#fff3dc")
    for way in [-1.0, 1.0] {
      trace_line(pen, [
        Vector { x: -2.0, y: 3.6 * way },
        Vector { y: 6.0 * way },
        Vector { x: 2.0, y: 3.6 * way },
      ])
      stroke(pen, "#8a4a14", 1.0)
    }
  })
}

// Shows the table's edge through the slab, and how far from it a crack can go.
pub fn paint_edge(pen: Pen, border: [Vector], angle: F64) {
  reach = F64(crack.reach)
  apart(pen, () => {
    trace_line(pen, border.map(point => point.turned(angle)))
    pen.clip()
    shade(pen, -reach, reach, -ring_radius, ring_radius, [
      (0.0, "#fff8e008"), (0.5, "#fff8e030"), (1.0, "#fff8e008"),
    ])
    trace_upright(pen, 0.0)
    dash(pen, "#5a2400bb", 0.7, 3.5, 2.5)
    for x in [-reach, reach] {
      trace_upright(pen, x)
      dash(pen, "#5a240088", 0.7, 0.01, 2.6)
    }
  })

  trace_circle(pen, Vector {}, 1.3)
  fill(pen, "#5a2400")
}

fn trace_upright(pen: Pen, x: F64) {
  trace_line(pen, [Vector { x, y: -ring_radius }, Vector { x, y: ring_radius }])
}

// It's wider than a scratch's groove and narrower than its band, so that both show with it.
pub fn paint_old_crack(pen: Pen, line: [Vector]) {
  trace_line(pen, line)
  stroke(pen, "#c4101c", 3.2)
}

// It's narrower than the crack, which shows on both sides where they run together.
pub fn paint_other_way(pen: Pen, line: [Vector]) {
  trace_line(pen, line)
  dash(pen, "#0b46d8", 2.0, 3.0, 4.4)
}

pub fn paint_spot(pen: Pen, spot: Vector) {
  trace_circle(pen, spot, 4.6)
  stroke(pen, "#ffffff", 2.6)
  stroke(pen, "#1c0c04", 1.3)
}

// The keyboard's crosshair, and the line that Space would scratch.
pub fn paint_aim(pen: Pen, aim: Vector, mark: Vector?) {
  if mark is some(start) {
    trace_line(pen, [start, aim])
    dash(pen, "#14457a", 1.0, 1.6, 2.0)
  }

  trace_circle(pen, aim, 3.0)
  stroke(pen, "#ffffff", 2.0)
  stroke(pen, "#14457a", 1.0)
}
