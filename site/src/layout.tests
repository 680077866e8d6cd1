// Where things are in the window, as a feud goes on.
import test_tabs { BoundingBox, BrowserTab, css }
import ./playing { board, forget_tries, open_feud, press_and_watch }

with test_tabs

test "the ring stays put after a miss and after each hint" {
  (width, height) = each((1366, 768), (390, 800))
  tab = open_feud(8)
  tab.resize(width, height)
  opened = tab.bounding_box(board())
  press_and_watch(tab)
  tab.click("Try again")
  expect tab.bounding_box(board()) == opened
  for choice in ["Show the angle", "Show the scratch"] {
    tab.click("Hint")
    tab.click(choice)
    expect tab.bounding_box(board()) == opened
  }
}

// Plays a feud through every state that has its own words, and looks at each.
fn play_through(tab: BrowserTab, look: fn(Str)) {
  look("opened")
  press_and_watch(tab)
  look("missed")
  tab.click("Try again")
  look("mended")
  for choice in ["Show the angle", "Show the scratch"] {
    tab.click("Hint")
    tab.click(choice)
    look(choice)
  }

  press_and_watch(tab)
  look("won")
}

// These are common screens, and the least that each of the style sheet's layouts is given.
const windows = [
  (320, 568), (360, 640), (360, 740), (390, 800), (559, 800), (560, 320), (667, 375), (768, 1024),
  (844, 390), (860, 600), (861, 600), (1101, 600), (1366, 768), (1920, 1080),
]

// The first feud has the longest tip, and the others have the most wishes and the longest names.
test "in any one window, the slab keeps its place and size throughout a feud, and nothing covers it" {
  set_time_limit(3m)
  tab = open_feud(each(1, 8, 12, 13))
  tab.set_frame_rate(1)
  var opened = Map<(Int, Int), BoundingBox>(), misfits = List<Text>()
  play_through(tab, state => {
    for (width, height) in windows {
      tab.resize(width, height)
      slab = tab.bounding_box(board())
      if slab != opened.get_or_insert((width, height), slab) {
        misfits.push("{state}: moved at {width}×{height}")
      }

      if tab.bounding_boxes(css(".note, .neighbor")).any(part => part.overlaps(slab)) {
        misfits.push("{state}: covered at {width}×{height}")
      }
    }
  })

  expect misfits == []
}
