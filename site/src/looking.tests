// Reads the canvas finely, for tests that compare the picture with the rules. Points are in
// millimeters from the pivot, as they're seen on the screen.
import test_tabs { BrowserTab, TestColor, wait }
import ./edge { Turn }
import ./playing { board, house, open_feud }
import ./puzzle { Puzzle }
import ./scratch { Scratch }
import ./slab { Nut, NutKind }
import ./vector { Vector }

pub data Picture { tab: BrowserTab, middle: Vector, pixels_per_mm: F64 }

// The window is large enough that a pixel is under a third of a millimeter.
pub fn open_picture(number: Int, turn: Turn) -> Picture {
  tab = open_feud(number)
  tab.resize(1600, 1100)
  box = tab.bounding_box(board())
  middle = Vector { x: box.width, y: box.height } / 2.0
  picture = Picture { tab, middle, pixels_per_mm: box.width / 260.0 }
  picture.show(number, turn)
  picture
}

pub fn Picture.show(self, number: Int, turn: Turn) {
  @tab.click(house(number))
  @tab.type("Angle", "{5 * turn}")
  wait(1s)
}

pub fn Picture.color(self, point: Vector) -> TestColor {
  pixel = @middle + point * @pixels_per_mm
  @tab.color_at(board(), pixel.x, pixel.y)
}

// Where a point of the slab is on the screen, and the other way about.
pub fn seen(point: Vector, turn: Turn) -> Vector { point.turned(edge.radians(turn)) }
pub fn on_slab(point: Vector, turn: Turn) -> Vector { point.turned(-edge.radians(turn)) }

// What the rules make of these drags on the screen.
pub fn scratch_from(strokes: [List<(Int, Int)>], made: Puzzle, turn: Turn) -> Scratch {
  var groove = made.blank_scratch()
  for stroke in strokes {
    points = stroke.map(((x, y)) => on_slab(Vector { x: F64(x), y: F64(y) }, turn))
    var pin = copy points[0]
    for point in points { groove.drag(edit pin, point, made.slab) }
  }

  groove
}

pub fn difference(first: TestColor, second: TestColor) -> Int {
  max((first.r - second.r).abs(), max((first.g - second.g).abs(), (first.b - second.b).abs()))
}

// The dashes, the dots and the pivot are painted over the slab.
pub fn is_under_guide(point: Vector) -> Bool {
  point.x.abs() < 0.8 or (point.x.abs() - 42.0).abs() < 0.8 or point.length() < 2.0
}

// Nothing but the line of a crack is this red.
pub fn is_red(color: TestColor) -> Bool { color.r > 170 and color.g < 90 and color.b < 90 }

// The kind of nut that has this color, if any. The sugar has less blue than a peanut or an almond.
pub fn nut_of(color: TestColor) -> NutKind? {
  if color.a < 255 or color.r - color.b < 15 { return none }
  if color.g > color.r { return :pistachio }
  is_reddish = color.r - color.g > color.g - color.b
  if is_reddish and color.b * 4 > color.g { return :almond }
  if color.b * 10 > color.g * 6 { :peanut } else { none }
}

// Points of the slab that are well inside a nut, and clear of a pistachio's scrap of skin.
pub fn spots_on(nut: Nut) -> List<Vector> {
  [(-0.2, -0.3), (0.1, 0.3), (0.4, -0.2), (0.85, 0.0)].map(((along, across)) => {
    nut.center + Vector { x: along * nut.kind.length, y: across * nut.kind.width }.turned(nut.tilt)
  })
}
