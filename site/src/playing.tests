// Steps for page tests. Points are in millimeters from the pivot, as they're seen on the screen.
import test_tabs { BrowserTab, TestColor, css, open_tab, wait }

pub fn house(number: Int) -> Text { css(".house:nth-child({number})") }

pub fn open_feud(number: Int) -> BrowserTab {
  tab = open_tab("/")
  tab.set_frame_rate(5)
  tab.click(house(number))
  tab
}

// Each feud is blank the next time that it's opened.
pub fn forget_tries(tab: BrowserTab) {
  for key in tab.stored_keys(:local) {
    if key.starts_with("try/") { tab.store(:local, key, none) }
  }
}

pub fn press_and_watch(tab: BrowserTab) {
  tab.click("Press")
  wait(4s)
}

pub fn miss_at(tab: BrowserTab, degrees: Int) {
  tab.type("Angle", "{degrees}")
  press_and_watch(tab)
  tab.click("Try again")
}

// In No. 1 at 0°, the crack ignores this scratch.
pub fn make_the_long_scratch(tab: BrowserTab) { drag(tab, [(-25, -30), (-25, 11)]) }

pub fn press_the_long_scratch(tab: BrowserTab) {
  make_the_long_scratch(tab)
  press_and_watch(tab)
}

pub fn show_the_angle(tab: BrowserTab) {
  tab.click("Hint")
  tab.click("Show the angle")
}

pub fn show_the_scratch(tab: BrowserTab) {
  tab.click("Hint")
  tab.click("Show the scratch")
}

pub fn take_both_hints(tab: BrowserTab) {
  show_the_angle(tab)
  show_the_scratch(tab)
}

pub fn press_keys(tab: BrowserTab, keys: [Text]) {
  for key in keys { tab.press(key) }
}

pub fn board() -> Text { css("#slab") }

pub fn pixel(tab: BrowserTab, point: (Int, Int)) -> (F64, F64) {
  box = tab.bounding_box(board())
  scale = box.width / 260.0
  (box.width / 2.0 + F64(point.0) * scale, box.height / 2.0 + F64(point.1) * scale)
}

pub fn move_to(tab: BrowserTab, point: (Int, Int)) {
  (x, y) = pixel(tab, point)
  tab.point_at(board(), x, y)
}

pub fn drag(tab: BrowserTab, points: [(Int, Int)]) {
  move_to(tab, points[0])
  tab.pointer_down()
  for point in points[1..] { move_to(tab, point) }
  tab.pointer_up()
}

pub fn color(tab: BrowserTab, point: (Int, Int)) -> TestColor {
  (x, y) = pixel(tab, point)
  tab.color_at(board(), x, y)
}

// The sugar has little blue in it, and a scratch is nearly white.
pub fn looks_scratched(tab: BrowserTab, point: (Int, Int)) -> Bool { color(tab, point).b > 160 }

pub fn text(tab: BrowserTab, selector: Str) -> Text { tab.texts(css(selector)).join(" | ") }
pub fn note(tab: BrowserTab) -> Text { text(tab, ".note p") }
pub fn gauges(tab: BrowserTab) -> Text { text(tab, "#scratch-left, #angle") }

pub fn stars_at(tab: BrowserTab, number: Int) -> Int {
  tab.count(css(".house:nth-child({number}) .earned"))
}
