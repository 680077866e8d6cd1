import test_tabs { BrowserTab, wait }
import ./looking { surface }
import ./playing { board, forget_tries, move_to, open_feud, press_keys, text }

with test_tabs

fn press_runs(tab: BrowserTab, runs: [(Text, Int)]) {
  for (key, count) in runs { press_keys(tab, List.filled(count, key)) }
}

test "a feud can be settled with the keyboard alone" {
  set_time_limit(2m)
  tab = open_feud(2)
  tab.set_frame_rate(2)
  tab.type("Angle", "150")
  press_keys(tab, ["d", "d", "a"])
  tab.focus(board())

  // This marks (-20, -20), and scratches to (-25, 20) and on to (0, 50).
  press_runs(tab, [
    ("left", 4), ("up", 4), ("space", 1), ("left", 1), ("down", 8), ("space", 2), ("right", 5),
    ("down", 6), ("space", 1),
  ])

  expect text(tab, "#scratch-left") == "22 mm"
  tab.press("p")
  wait(4s)
  expect text(tab, ".mood") == "Delighted | Delighted"
}

test "the same keys make the same length of scratch, however the slab is turned" {
  tab = open_feud(1)
  tab.focus(board())
  for _ in 0..3 {
    press_keys(tab, ["space", "down", "down", "space"])
    expect text(tab, "#scratch-left") == "70 mm"
    press_keys(tab, ["control+z", "escape", "d"])
  }
}

test "the aim stops 100 mm from the pivot, and goes 1 mm at a time with Shift" {
  tab = open_feud(1)
  tab.focus(board())
  press_runs(tab, [
    ("left", 2), ("down", 30), ("up", 4), ("space", 1), ("shift+up", 10), ("space", 1),
    ("escape", 1),
  ])

  expect text(tab, "#scratch-left") == "70 mm"
  expect [66, 70, 78, 83].map(y => surface(tab, (-10, y))) == [:sugar, :groove, :groove, :sugar]
}

test "a mark is forgotten if the slab turns, or on Escape" {
  tab = open_feud(2)
  tab.focus(board())
  press_keys(tab, ["space", "down", "down", "d", "space", "escape", "up", "space"])
  expect text(tab, "#scratch-left") == "100 mm"
}

test "a key that's pressed in the middle of a drag ends the stroke" {
  for (key, left) in [("d", "80 mm"), ("control+z", "100 mm"), ("p", "80 mm")] {
    tab = open_feud(2)
    move_to(tab, (10, -70))
    tab.pointer_down()
    move_to(tab, (10, -49))
    tab.press(key)
    move_to(tab, (10, 0))
    tab.pointer_up()
    expect text(tab, "#scratch-left") == left
    forget_tries(tab)
    tab.close()
  }
}

test "the shortcuts rest while the help is open" {
  tab = open_feud(2)
  tab.click("How to play")
  tab.press("d")
  tab.click("Got it")
  expect text(tab, "#angle") == "0°"
  tab.press("d")
  expect text(tab, "#angle") == "5°"
}
