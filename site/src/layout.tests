// Where things are in the window, as a feud goes on.
import test_tabs { BoundingBox, BrowserTab, css }
import ./playing { board, forget_tries, open_feud, press_and_watch }

with test_tabs

test "the ring stays put after a miss and after each hint" {
  (width, height) = each((1366, 768), (390, 800))
  tab = open_feud(8)
  tab.resize(width, height)
  opened = tab.bounding_box(board())
  press_and_watch(tab)
  tab.click("Try again")
  expect tab.bounding_box(board()) == opened
  for choice in ["Show the angle", "Show the scratch"] {
    tab.click("Hint")
    tab.click(choice)
    expect tab.bounding_box(board()) == opened
  }
}
