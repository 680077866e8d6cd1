// What's saved once a full store has room again.
import test_tabs { BrowserTab, css }
import ./playing { gauges, make_the_long_scratch, open_feud, press_and_watch, text }

with test_tabs

fn win_the_hedge(tab: BrowserTab) {
  tab.type("Angle", "90")
  press_and_watch(tab)
}

fn stars_at(tab: BrowserTab, number: Int) -> Int {
  tab.count(css(".house:nth-child({number}) .earned"))
}

test "the first move after there's room saves the stars and the open feud" {
  tab = open_feud(1)
  tab.set_storage_full(true)
  win_the_hedge(tab)
  tab.click("Next feud")
  tab.set_storage_full(false)
  make_the_long_scratch(tab)
  expect not tab.is_visible("Dismiss")
  tab.reload()
  expect text(tab, ".note h2") == "The Bagpipes" and gauges(tab) == "60 mm | 0°"
  expect stars_at(tab, 1) == 3
}

test "that move saves Mute too" {
  tab = open_feud(1)
  tab.set_storage_full(true)
  tab.click("Mute")
  tab.set_storage_full(false)
  tab.press("d")
  tab.reload()
  expect tab.attribute("Mute", "aria-pressed") == some("true")
}

test "while there's no room, a move doesn't bring back a warning that was dismissed" {
  tab = open_feud(1)
  tab.set_storage_full(true)
  win_the_hedge(tab)
  for step in ["Dismiss", "Next feud", "Turn right"] { tab.click(step) }
  expect not tab.is_visible("Dismiss") and gauges(tab) == "100 mm | 5°"
}
