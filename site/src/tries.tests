// A try outlasts a reload, a closed page and a visit elsewhere.
import test_tabs { BrowserTab, wait }
import ./playing {
  color, drag, house, looks_scratched, open_feud, press_and_watch, take_both_hints, text,
}

with test_tabs

fn gauges(tab: BrowserTab) -> Text { text(tab, "#scratch-left, #angle") }

fn show_the_angle(tab: BrowserTab) {
  tab.click("Hint")
  tab.click("Show the angle")
}

fn scratch_the_cat(tab: BrowserTab) {
  tab.click(house(8))
  drag(tab, [(0, -60), (0, -19)])
  tab.click("Turn right")
}

test "a scratch and its angle outlast a visit elsewhere and a reload" {
  tab = open_feud(1)
  scratch_the_cat(tab)
  tab.click(house(3))
  tab.reload()
  tab.click(house(8))
  expect gauges(tab) == "30 mm | 5°" and looks_scratched(tab, (4, -50))
  press_and_watch(tab)
  expect text(tab, ".neighbor h2") == "Mr. Halloran | Professor Ito"
  expect text(tab, ".on_table .reading") == "Got 100.0 g with 5 peanuts, 3 pistachios"
  expect text(tab, ".overhang .reading").starts_with("Got 95.7 g ")
}

test "a reload doesn't forgive a hint" {
  tab = open_feud(1)
  show_the_angle(tab)
  tab.reload()
  expect gauges(tab) == "80 mm | 115°"
  tab.click("Hint")
  expect tab.is_visible("Show the scratch too?")
  tab.click("Cancel")
  press_and_watch(tab)
  expect text(tab, ".note p") == "2 stars, for 1 press and one hint."
}

// The sugar has plenty of green in it, and the red line has little.
fn has_red_line(tab: BrowserTab) -> Bool {
  [-2, -1, 1, 2].any(x => [-12, -11, -10, -9].any(y => color(tab, (x, y)).g < 135))
}

test "a press counts even if the player leaves while the crack is running" {
  tab = open_feud(1)
  tab.resize(1600, 1100)
  expect not has_red_line(tab)
  tab.click("Press")
  wait(600ms)
  tab.reload()
  expect tab.is_enabled("Angle") and has_red_line(tab)
  expect text(tab, ".missed") == "Last try: 2 too few | Last try: 2 too few"

  press_and_watch(tab)
  tab.click(house(2))
  tab.click(house(1))
  tab.type("Angle", "115")
  press_and_watch(tab)
  expect text(tab, ".note p") == "2 stars, for 3 presses."
}

test "the hint's scratch outlasts a reload, and a win ends the try" {
  tab = open_feud(2)
  take_both_hints(tab)
  tab.reload()
  expect gauges(tab) == "6 mm | 155°"
  press_and_watch(tab)
  expect text(tab, ".note p") == "1 star, for 1 press and both hints."
  tab.reload()
  expect gauges(tab) == "100 mm | 0°"
  expect tab.attribute(house(2), "aria-label") == some("No. 2, The Bagpipes, 1 star")
}
