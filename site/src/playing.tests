// Steps for page tests. Points are in millimeters from the pivot, as they're seen on the screen.
import test_tabs { BoundingBox, BrowserTab, css, open_tab, wait }
import ./vector { Vector }

pub fn house(number: Int) -> Text { css(".house:nth-child({number})") }

pub fn open_feud(number: Int) -> BrowserTab {
  tab = open_tab("/")
  tab.set_frame_rate(5)
  tab.click(house(number))
  tab
}

// Each feud is blank the next time that it's opened.
pub fn forget_tries(tab: BrowserTab) {
  for key in tab.stored_keys(:local) {
    if key.starts_with("try/") { tab.store(:local, key, none) }
  }
}

pub fn press_and_watch(tab: BrowserTab) {
  tab.click("Press")
  wait(4s)
}

pub fn miss_at(tab: BrowserTab, degrees: Int) {
  tab.type("Angle", "{degrees}")
  press_and_watch(tab)
  tab.click("Try again")
}

// In No. 1 at 0°, the crack ignores this scratch.
pub fn make_the_long_scratch(tab: BrowserTab) { drag(tab, [(-25, -30), (-25, 11)]) }

pub fn press_the_long_scratch(tab: BrowserTab) {
  make_the_long_scratch(tab)
  press_and_watch(tab)
}

pub fn show_the_angle(tab: BrowserTab) {
  tab.click("Hint")
  tab.click("Show the angle")
}

pub fn show_the_scratch(tab: BrowserTab) {
  tab.click("Hint")
  tab.click("Show the scratch")
}

pub fn take_both_hints(tab: BrowserTab) {
  show_the_angle(tab)
  show_the_scratch(tab)
}

pub fn press_keys(tab: BrowserTab, keys: [Text]) {
  for key in keys { tab.press(key) }
}

pub fn board() -> Text { css("#slab") }

pub fn vector_of(point: (Int, Int)) -> Vector { Vector { x: F64(point.0), y: F64(point.1) } }

// The canvas is 260 mm wide, with the pivot in the middle.
pub fn pixel_in(canvas: BoundingBox, point: Vector) -> (F64, F64) {
  scale = canvas.width / 260.0
  (canvas.width / 2.0 + point.x * scale, canvas.height / 2.0 + point.y * scale)
}

pub fn pixel(tab: BrowserTab, point: (Int, Int)) -> (F64, F64) {
  pixel_in(tab.bounding_box(board()), vector_of(point))
}

pub fn move_to(tab: BrowserTab, point: (Int, Int)) {
  (x, y) = pixel(tab, point)
  tab.point_at(board(), x, y)
}

pub fn drag(tab: BrowserTab, points: [(Int, Int)]) {
  move_to(tab, points[0])
  tab.pointer_down()
  for point in points[1..] { move_to(tab, point) }
  tab.pointer_up()
}

pub fn text(tab: BrowserTab, selector: Str) -> Text { tab.texts(css(selector)).join(" | ") }
pub fn note(tab: BrowserTab) -> Text { text(tab, ".note p") }
pub fn gauges(tab: BrowserTab) -> Text { text(tab, "#scratch-left, #angle") }

pub fn stars_at(tab: BrowserTab, number: Int) -> Int {
  tab.count(css(".house:nth-child({number}) .earned"))
}
