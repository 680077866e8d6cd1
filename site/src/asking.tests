// Asking "Why not here?" in Study.
import test_tabs { BrowserTab, wait }
import ./looking { color, looks_scratched }
import ./playing {
  board, drag, gauges, miss_at, move_to, note, open_feud, pixel, press_and_watch, press_keys,
  press_the_long_scratch,
}

with test_tabs

const first_press = "Press 1, at 0°. The crack used 0 of your 40 mm."

fn study_the_long_scratch() -> BrowserTab {
  tab = open_feud(1)
  press_the_long_scratch(tab)
  tab.click("Study")
  tab
}

fn ask(tab: BrowserTab, point: (Int, Int)) -> Text {
  drag(tab, [point])
  note(tab)
}

// Nothing but the other way is this blue.
fn has_blue_near(tab: BrowserTab, x: Int, y: Int) -> Bool {
  [-3, -1, 0, 1, 3].map(shift => color(tab, (x + shift, y))).any(it => it.b > 180 and it.r < 90)
}

// A gap between two dashes is under 3 mm long.
fn has_dash_near(tab: BrowserTab, x: Int, y: Int) -> Bool {
  has_blue_near(tab, x, y) or has_blue_near(tab, x, y + 3)
}

// The mark is a nearly black ring.
fn is_marked(tab: BrowserTab, point: (Int, Int)) -> Bool {
  [(4, 2), (-2, 4), (2, -4), (-4, -2)].count(((x, y)) => {
    seen = color(tab, (point.0 + x, point.1 + y))
    seen.a == 255 and max(seen.r, seen.b) < 70
  }) >= 3
}

test "the dashed way runs along the whole of a scratch that the crack ignored" {
  set_time_limit(2m)
  tab = study_the_long_scratch()
  expect ask(tab, (-26, -10)) == "This way is harder, by 11 mm of sugar."

  // The spot's mark covers the part between these.
  for y in [-30, -26, -22, -2, 3, 8] { expect has_dash_near(tab, -25, y) }
  expect [-30, -28, -26, -24].any(y => not has_blue_near(tab, -25, y))
  expect not has_dash_near(tab, -2, -10)
}

test "each spot is marked and answered, with a dashed way only where there's another" {
  set_time_limit(2m)
  tab = study_the_long_scratch()
  for (point, answer, has_way) in [
    ((-2, 0), "The crack went through here.", false),
    ((16, -18), "Nuts never break.", false),
    ((60, -30), "No crack can go through here.", false),
    ((2, -79), "Just as easy, but ties go toward the table.", true),
    ((20, -11), "This way is harder, by 60 mm of sugar.", true),
    ((0, 110), first_press, false),
  ] {
    expect not is_marked(tab, point)
    expect ask(tab, point) == answer
    expect is_marked(tab, point) and has_dash_near(tab, 0, 75) == has_way
  }

  expect not is_marked(tab, (20, -11))
  tab.click("Done")
  expect gauges(tab) == "40 mm | 0°" and not is_marked(tab, (0, 110))
}

test "the answer follows a dragging finger, and changing miss clears it" {
  tab = open_feud(1)
  miss_at(tab, 270)
  tab.type("Angle", "0")
  press_the_long_scratch(tab)
  tab.click("Study")
  (nut, scratch) = (pixel(tab, (16, -18)), pixel(tab, (-26, -10)))
  tab.finger_down(board(), nut.0, nut.1)
  expect note(tab) == "Nuts never break."
  tab.finger_move(board(), scratch.0, scratch.1)
  expect note(tab) == "This way is harder, by 11 mm of sugar."
  tab.finger_up()

  // None of these changes the miss.
  move_to(tab, (16, -18))
  tab.press_in("Later", "enter")
  tab.press("s")
  expect note(tab) == "This way is harder, by 11 mm of sugar." and is_marked(tab, (-26, -10))

  tab.click("Earlier")
  expect note(tab) == "Press 1, at 270°."
  tab.click("Later")
  wait(1s)
  expect note(tab).starts_with("Press 2, ") and not is_marked(tab, (-26, -10))
  expect not has_dash_near(tab, -25, 2)
}

test "a spot is picked on the slab as it was pressed, by pointer or by keyboard" {
  tab = open_feud(8)
  drag(tab, [(0, -60), (0, -19)])
  drag(tab, [(35, 0), (35, 21)])
  tab.click("Turn right")
  press_and_watch(tab)
  tab.click("Try again")
  tab.click("Wipe the scratch")
  tab.type("Angle", "90")
  tab.click("Study")
  wait(1s)
  expect looks_scratched(tab, (4, -50)) and looks_scratched(tab, (34, 13))
  expect note(tab) == "Press 1, at 5°. The crack used 40 of your 60 mm."
  expect ask(tab, (34, 13)) == "This way is harder, by 58 mm of sugar."
  expect is_marked(tab, (34, 13))

  for key in ["left", "down"] {
    for _ in 0..4 { tab.press(key) }
  }

  for key in ["space", "a", "d", "d", "p"] {
    tab.press(key)
    expect note(tab) == "This way is harder, by 44 mm of sugar."
  }

  tab.press("escape")
  expect gauges(tab) == "70 mm | 90°"
}

test "the arrows and Space work as soon as Study opens" {
  tab = study_the_long_scratch()
  press_keys(tab, ["right", "right", "right", "up", "up", "up", "up", "space"])
  expect note(tab) == "Nuts never break."
}
