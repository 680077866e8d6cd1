import test_tabs { css }
import ./playing { house, note, open_feud, press_and_watch, take_both_hints, text }

with test_tabs

// This also shows that each answer works in a browser, whose arithmetic the other tests don't use.
test "the hints settle all twelve feuds, and a party leads on to the fresh batches" {
  set_time_limit(3m)
  tab = open_feud(1)
  tab.set_frame_rate(1)
  for _ in 0..12 {
    expect not tab.is_visible("Peace on Brittle Lane")
    take_both_hints(tab)
    press_and_watch(tab)
    expect text(tab, ".mood") == "Delighted | Delighted"
    tab.click("Next feud")
  }

  expect tab.is_visible("Peace on Brittle Lane")
    and tab.has_text(css(".party"), "earned 12 of 36 stars")
  tab.click("Pour a fresh batch")
  expect text(tab, ".note h2") == "Fresh Batch No. 1"
}

test "the party counts every star, and Stay on the lane leaves the last feud as it was won" {
  tab = open_feud(1)
  one_star_each = List.filled_by(11, index => "[{index + 2},1]").join(",")
  tab.store(:local, "progress", "\{\"current\":1,\"best\":[{one_star_each}]}")
  tab.reload()
  tab.type("Angle", "90")
  press_and_watch(tab)
  tab.click("Next feud")
  expect tab.has_text(css(".party"), "you earned 14 of 36 stars")
  tab.click("Stay on the lane")
  expect tab.count(css(".party")) == 0 and tab.attribute(house(1), "aria-current") == some("step")
  expect note(tab) == "3 stars, for 1 press." and tab.is_visible("Replay")
}

test "a fresh batch can be played at any time, and the next one is there after a reload" {
  set_time_limit(2m)
  tab = open_feud(1)
  tab.click("Fresh batches")
  take_both_hints(tab)
  press_and_watch(tab)
  tab.click("Next feud")
  wanted = text(tab, ".neighbor li strong")
  tab.reload()
  expect text(tab, ".note h2") == "Fresh Batch No. 2" and text(tab, ".neighbor li strong") == wanted
}

test "a player who wins a batch and comes back later can go on to the next" {
  set_time_limit(2m)
  tab = open_feud(1)
  tab.click("Fresh batches")
  take_both_hints(tab)
  press_and_watch(tab)
  tab.reload()
  tab.click("Fresh batches")
  expect text(tab, ".note h2") == "Fresh Batch No. 2"
}
