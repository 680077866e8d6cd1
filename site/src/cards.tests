import test_tabs { BrowserTab, css, wait }
import ./playing { open_feud, drag, text }

with test_tabs

fn mouth(tab: BrowserTab, side: Str) -> Text { tab.attribute(css(".{side} .mouth"), "d") else "" }

// As it arrives, this slab has two peanuts on the left, and two peanuts and three pistachios on
// the right.
test "the cards give each neighbor's wishes, and then what they got" {
  tab = open_feud(2)
  expect text(tab, ".neighbor h2") == "Mr. Bellweather | Ms. Castellano"
  expect text(tab, ".neighbor li strong") == "All the pistachios | All the peanuts"
  expect text(tab, ".mood") == "Scowling | Scowling"
  expect mouth(tab, "on_table") == "M52 81 Q61 71 70 81"

  tab.click("Press")
  wait(2s)
  expect text(tab, ".mood") == "Scowling | Scowling" and tab.count(css(".missed")) == 0
  wait(2s)
  expect text(tab, ".reading")
    == "Got 114.0 g with 2 peanuts | Got 117.5 g with 2 peanuts, 3 pistachios"
  expect text(tab, ".missed") == "3 too few | 2 too few"
  expect text(tab, ".mood") == "Still fuming | Grumbling"

  // Their moods are 24 and 30, out of 100.
  expect mouth(tab, "on_table").starts_with("M52 79.56 ")
    and mouth(tab, "overhang").starts_with("M52 79.2 ")

  tab.click("Try again")
  expect text(tab, ".missed") == "Last try: 3 too few | Last try: 2 too few"
}

test "a scratch around the stray nut makes peace" {
  tab = open_feud(2)
  tab.type("Angle", "155")
  drag(tab, [(-18, -35), (-26, -4), (-27, 21), (-1, 50)])
  tab.click("Press")
  wait(4s)
  expect text(tab, ".met") == "Just right | Just right"
    and text(tab, ".mood") == "Delighted | Delighted"
  expect tab.is_visible("I could practice after breakfast.")
}

// This slab is an egg that weighs 157.3 g.
test "the weight on each side of the edge follows the angle, and foretells a plain break" {
  tab = open_feud(5)
  tab.type("Angle", "245")
  before = tab.texts(css(".reading")).map(weight_in)

  // The sides differ by over twice the error that is allowed below, so a swap would be noticed.
  expect before[0] + before[1] == 1573 and before[0] < before[1] - 160

  tab.click("Press")
  wait(4s)
  after = tab.texts(css(".reading")).map(weight_in)
  expect after[0] + after[1] == 1573 and (after[0] - before[0]).abs() < 80
}

// The first number in a reading, in tenths of a gram.
fn weight_in(reading: Text) -> Int {
  for word in reading.words() {
    if word.replace(".", "").to_int() is some(tenths) { return tenths }
  }

  panic("the reading has no weight")
}
