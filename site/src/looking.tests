// Reads the canvas, and knows things there by their colors. Points are in millimeters from the
// pivot, as they're seen on the screen.
import test_tabs { BoundingBox, BrowserTab, TestColor, wait }
import ./edge { Turn }
import ./playing { board, house, open_feud, pixel_in, vector_of }
import ./puzzle { Puzzle }
import ./scratch { Scratch }
import ./slab { Nut, NutKind }
import ./vector { Vector }

// The canvas is measured once, for tests that read many points.
pub data Picture { tab: BrowserTab, canvas: BoundingBox }

fn Picture.new(tab: BrowserTab) -> Picture { Picture { tab, canvas: tab.bounding_box(board()) } }

// The window is large enough that a pixel is under a third of a millimeter.
pub fn open_picture(number: Int, turn: Turn) -> Picture {
  tab = open_feud(number)
  tab.resize(1600, 1100)
  picture = Picture(tab)
  picture.show(number, turn)
  picture
}

pub fn Picture.show(self, number: Int, turn: Turn) {
  @tab.click(house(number))
  @tab.type("Angle", "{5 * turn}")
  wait(1s)
}

pub fn Picture.color(self, point: Vector) -> TestColor {
  (x, y) = pixel_in(@canvas, point)
  @tab.color_at(board(), x, y)
}

pub fn color(tab: BrowserTab, point: (Int, Int)) -> TestColor {
  Picture(tab).color(vector_of(point))
}

// Where a point of the slab is on the screen, and the other way about.
pub fn seen(point: Vector, turn: Turn) -> Vector { point.turned(edge.radians(turn)) }
pub fn on_slab(point: Vector, turn: Turn) -> Vector { point.turned(-edge.radians(turn)) }

// What the rules make of these drags on the screen.
pub fn scratch_from(strokes: [List<(Int, Int)>], made: Puzzle, turn: Turn) -> Scratch {
  var groove = made.blank_scratch()
  for stroke in strokes {
    points = stroke.map(point => on_slab(vector_of(point), turn))
    var pin = copy points[0]
    for point in points { groove.drag(edit pin, point, made.slab) }
  }

  groove
}

pub fn difference(first: TestColor, second: TestColor) -> Int {
  max((first.r - second.r).abs(), max((first.g - second.g).abs(), (first.b - second.b).abs()))
}

// The dashes, the dots and the pivot are painted over the slab.
pub fn is_under_guide(point: Vector) -> Bool {
  point.x.abs() < 0.8 or (point.x.abs() - 42.0).abs() < 0.8 or point.length() < 2.0
}

// The points from `left` to `right` at one height, and from `top` to `bottom` in one column.
pub fn row(left: Int, right: Int, y: Int) -> List<(Int, Int)> {
  List.filled_by(right - left + 1, step => (left + step, y))
}

pub fn column(x: Int, top: Int, bottom: Int) -> List<(Int, Int)> {
  List.filled_by(bottom - top + 1, step => (x, top + step))
}

// Nothing but the line of a crack is this red.
pub fn is_on_red_line(tab: BrowserTab, point: (Int, Int)) -> Bool {
  found = color(tab, point)
  found.r > 170 and found.g < 90 and found.b < 90
}

pub fn has_red_line(tab: BrowserTab, points: [(Int, Int)]) -> Bool {
  points.any(point => is_on_red_line(tab, point))
}

// A scratch is a white groove down the middle of a pale band. The sugar has little blue in it.
pub type Surface = sugar | band | groove

pub fn surface_of(color: TestColor) -> Surface {
  if color.b > 160 { :groove } else if color.b > 130 { :band } else { :sugar }
}

pub fn surface(tab: BrowserTab, point: (Int, Int)) -> Surface { surface_of(color(tab, point)) }

pub fn looks_scratched(tab: BrowserTab, point: (Int, Int)) -> Bool {
  surface(tab, point) == :groove
}

// The kind of nut that has this color, if any. The sugar has less blue than a peanut or an almond.
pub fn nut_of(color: TestColor) -> NutKind? {
  if color.a < 255 or color.r - color.b < 15 { return none }
  if color.g > color.r { return :pistachio }
  is_reddish = color.r - color.g > color.g - color.b
  if is_reddish and color.b * 4 > color.g { return :almond }
  if color.b * 10 > color.g * 6 { :peanut } else { none }
}

// Points of the slab that are well inside a nut, and clear of a pistachio's scrap of skin.
pub fn spots_on(nut: Nut) -> List<Vector> {
  [(-0.2, -0.3), (0.1, 0.3), (0.4, -0.2), (0.85, 0.0)].map(((along, across)) => {
    nut.center + Vector { x: along * nut.kind.length, y: across * nut.kind.width }.turned(nut.tilt)
  })
}
