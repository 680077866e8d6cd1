import test_tabs { css, open_tab }
import ./playing { open_feud }

with test_tabs

test "the buttons and the slider turn the slab, all the way around" {
  tab = open_tab("/")
  tab.click("Turn left")
  expect tab.texts(css("#angle")) == ["355°"]
  tab.click("Turn right")
  tab.click("Turn right")
  expect tab.texts(css("#angle")) == ["5°"]
  tab.type("Angle", "115")
  expect tab.texts(css("#angle")) == ["115°"]
}

test "muting is remembered" {
  tab = open_tab("/")
  expect tab.attribute("Mute", "aria-pressed") == some("false")
  tab.click("Mute")
  tab.reload()
  expect tab.attribute("Mute", "aria-pressed") == some("true")
}

test "clicking and typing at random breaks nothing" {
  set_time_limit(3m)
  tab = open_feud(2)
  tab.set_frame_rate(2)
  tab.run_random_steps(60)
}

test "with reduced motion, a press goes straight to the result" {
  tab = open_feud(2)
  tab.set_reduced_motion(true)
  tab.click("Press")
  expect tab.is_visible("Try again")
}
