import test_tabs { css }
import ./playing { open_feud, press_and_watch, take_both_hints, text }

with test_tabs

// This also shows that each answer works in a browser, whose arithmetic the other tests don't use.
test "the hints settle all twelve feuds, and a party leads on to the fresh batches" {
  set_time_limit(3m)
  tab = open_feud(1)
  tab.set_frame_rate(1)
  for _ in 0..12 {
    expect not tab.is_visible("Peace on Brittle Lane")
    take_both_hints(tab)
    press_and_watch(tab)
    expect text(tab, ".mood") == "Delighted | Delighted"
    tab.click("Next feud")
  }

  expect tab.is_visible("Peace on Brittle Lane")
    and tab.has_text(css(".party"), "earned 12 of 36 stars")
  tab.click("Pour a fresh batch")
  expect text(tab, ".note h2") == "Fresh Batch No. 1"
}

test "a fresh batch can be played at any time, and the next one is there after a reload" {
  set_time_limit(2m)
  tab = open_feud(1)
  tab.click("Fresh batches")
  take_both_hints(tab)
  press_and_watch(tab)
  tab.click("Next feud")
  wanted = text(tab, ".neighbor li strong")
  tab.reload()
  expect text(tab, ".note h2") == "Fresh Batch No. 2" and text(tab, ".neighbor li strong") == wanted
}

test "a player who wins a batch and comes back later can go on to the next" {
  set_time_limit(2m)
  tab = open_feud(1)
  tab.click("Fresh batches")
  take_both_hints(tab)
  press_and_watch(tab)
  tab.reload()
  tab.click("Fresh batches")
  expect text(tab, ".note h2") == "Fresh Batch No. 2"
}
