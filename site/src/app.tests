import test_tabs { css, open_tab }

with test_tabs

test "the buttons and the slider turn the slab, all the way around" {
  tab = open_tab("/")
  tab.click("Turn left")
  expect tab.texts(css("#angle")) == ["355°"]
  tab.click("Turn right")
  tab.click("Turn right")
  expect tab.texts(css("#angle")) == ["5°"]
  tab.type("Angle", "115")
  expect tab.texts(css("#angle")) == ["115°"]
}

test "muting is remembered" {
  tab = open_tab("/")
  expect tab.attribute("Mute", "aria-pressed") == some("false")
  tab.click("Mute")
  tab.reload()
  expect tab.attribute("Mute", "aria-pressed") == some("true")
}
