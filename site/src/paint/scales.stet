// The kitchen scale that weighs a piece, with a tally of its nuts.
import browser
import ./nuts
import ./tools { Pen, apart, fill, glow, shadow, stroke, trace_circle }
import ../acts { Act }
import ../share { Share }
import ../slab { Nut, NutKind, grams }
import ../vector { Vector }

const plate_radius = 61.0

// The pen's origin is the middle of the plate. `kinds` are the nuts that the whole slab had.
pub fn paint(pen: Pen, share: Share, kinds: [NutKind], seconds: F64) {
  paint_body(pen)
  paint_plate(pen)
  pen.text_align = :center
  pen.text_baseline = :middle
  pen.begin_path()
  pen.round_rect(-33.0, 66.0, 66.0, 21.0, 3.0)
  fill(pen, "#26332a")
  pen.font = "bold 13px ui-monospace, Menlo, Consolas, monospace"
  pen.fill_style = "#c9f5b0"
  pen.fill_text(grams(Act.weighing.count_to(share.weight, seconds)), 0, 77.4)

  for index, kind in kinds {
    x = 30.0 * (F64(index) - F64(kinds.size - 1) / 2.0)
    paint_tally(pen, kind, Act.weighing.count_to(share.count(kind), seconds), Vector { x, y: 99.0 })
  }
}

fn paint_body(pen: Pen) {
  pen.begin_path()
  pen.round_rect(-48.0, -30.0, 99.0, 145.0, 13.0)
  shadow(pen)
  pen.begin_path()
  pen.round_rect(-50.0, -30.0, 100.0, 143.0, 13.0)
  fill(pen, "#f4e7cd")
}

fn paint_plate(pen: Pen) {
  trace_circle(pen, Vector { x: 0.8, y: 2.0 }, plate_radius - 1.5)
  shadow(pen)
  trace_circle(pen, Vector {}, plate_radius)
  glow(pen, Vector {}, plate_radius, [
    (0.0, "#ffffff"), (0.74, "#f1f3f5"), (0.8, "#dde2e8"), (0.84, "#ffffff"),
  ])
  trace_circle(pen, Vector {}, plate_radius - 3.0)
  stroke(pen, "#4f7fb5", 1.1)
}

fn paint_tally(pen: Pen, kind: NutKind, count: Int, at: Vector) {
  apart(pen, () => {
    pen.translate(at.x - 6.0, at.y)
    pen.scale(0.72, 0.72)
    nuts.paint(pen, Nut { kind, center: Vector {}, tilt: -1.1 }, 0.0)
  })

  pen.font = "bold 12px system-ui, sans-serif"
  pen.fill_style = "#3a1f0d"
  pen.fill_text("{count}", at.x + 6.5, at.y + 0.8)
}
