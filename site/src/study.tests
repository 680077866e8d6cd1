// Looking back over a try's misses.
import test_tabs { BrowserTab, css, open_blank_tab, wait }
import ./looking { has_red_line, looks_scratched, row }
import ./playing {
  board, drag, gauges, house, miss_at, move_to, note, open_feud, press_and_watch, press_keys,
  press_the_long_scratch, stars_at, text,
}

with test_tabs

test "Study says how much of the scratch the crack used" {
  tab = open_feud(1)
  expect tab.is_disabled("Study")
  press_the_long_scratch(tab)
  weights = text(tab, ".reading")
  expect weights.starts_with("Got 113.2 g") and weights.contains("| Got 114.2 g")
  tab.click("Study")
  expect note(tab) == "Press 1, at 0°. The crack used 0 of your 40 mm."
  expect text(tab, ".reading") == weights

  tab.click("Done")
  drag(tab, [(-25, -30), (-10, -45)])
  press_and_watch(tab)
  tab.click("Study")
  expect note(tab) == "Press 2, at 0°. The crack used 60 of your 60 mm."
  expect text(tab, ".on_table .reading").starts_with("Got 100.2 g")
  expect text(tab, ".overhang .reading").starts_with("Got 127.2 g")
}

test "each miss is drawn with its own angle, scratch and crack" {
  (across_the_scratch, across_the_edge) = (row(-28, -22, -10), row(-5, 1, 0))
  tab = open_feud(1)
  press_the_long_scratch(tab)
  tab.click("Try again")
  drag(tab, [(-25, -30), (-10, -45)])
  miss_at(tab, 0)
  tab.type("Angle", "90")
  tab.press("s")
  wait(1s)
  expect has_red_line(tab, across_the_scratch) and not has_red_line(tab, across_the_edge)
  expect looks_scratched(tab, (-25, -10)) and looks_scratched(tab, (-15, -40))

  tab.click("Earlier")
  expect has_red_line(tab, across_the_edge) and not has_red_line(tab, across_the_scratch)
  expect looks_scratched(tab, (-25, -10)) and not looks_scratched(tab, (-15, -40))

  tab.click("Done")
  wait(1s)
  expect looks_scratched(tab, (10, -25)) and not looks_scratched(tab, (-25, -10))
}

// The words on the cards, and the shapes of the faces.
fn reactions(tab: BrowserTab) -> List<Text> {
  var seen = tab.texts(css(".neighbor"))
  for side in [".on_table", ".overhang"] {
    seen.push(tab.attribute(css("{side} .brows"), "d") else panic("a face"))
  }

  seen
}

test "the cards and faces are as each miss left them, even after a reload" {
  tab = open_feud(2)
  var after_press = List<List<Text>>()
  for degrees in [10, 150] {
    tab.type("Angle", "{degrees}")
    press_and_watch(tab)
    after_press.push(reactions(tab))
    tab.click("Try again")
  }

  expect every part in 0..4 { after_press[0][part] != after_press[1][part] }
  tab.reload()
  mended = reactions(tab)
  tab.click("Study")
  expect reactions(tab) == after_press[1]
  tab.click("Earlier")
  expect reactions(tab) == after_press[0]
  tab.click("Done")
  expect reactions(tab) == mended
}

test "Go from here takes up a miss's scratch and angle, and one Undo brings the scratch back" {
  tab = open_feud(1)
  press_the_long_scratch(tab)
  tab.click("Try again")
  tab.click("Wipe the scratch")
  tab.type("Angle", "270")
  press_and_watch(tab)
  last_results = text(tab, ".neighbor small")
  tab.click("Study")
  expect note(tab) == "Press 2, at 270°."
  tab.click("Earlier")
  expect note(tab).starts_with("Press 1, ")
  expect text(tab, ".neighbor small") == "2 too few | 2 too few"
  expect last_results != "2 too few | 2 too few"

  tab.click("Go from here")
  expect gauges(tab) == "40 mm | 0°"
  expect text(tab, ".neighbor small").replace("Last try: ", "") == last_results
  tab.click("Undo")
  expect gauges(tab) == "80 mm | 0°"

  tab.type("Angle", "115")
  press_and_watch(tab)
  expect note(tab) == "2 stars, for 3 presses."
  tab.click("Replay")
  expect tab.is_disabled("Study")
}

test "Go from here is saved, and its Undo takes no stroke away if the scratch was the same" {
  tab = open_feud(1)
  press_the_long_scratch(tab)
  tab.click("Try again")
  tab.click("Turn left")
  for button in ["Study", "Go from here", "Undo"] { tab.click(button) }
  expect gauges(tab) == "40 mm | 0°"
  tab.reload()
  expect gauges(tab) == "40 mm | 0°"
}

test "Study has the last ten misses, and a reload or a visit elsewhere ends it" {
  set_time_limit(2m)
  tab = open_feud(2)
  tab.set_reduced_motion(true)
  for degrees in 0..=55 by 5 { miss_at(tab, degrees) }
  tab.click("Study")
  tab.click("Earlier")
  tab.reload()
  expect gauges(tab) == "100 mm | 55°" and tab.is_enabled("Angle")

  tab.click("Study")
  tab.press_in("Later", "enter")
  expect note(tab) == "Press 12, at 55°." and tab.is_disabled("Later")
  for press in reverse 3..=11 {
    tab.click("Earlier")
    expect note(tab) == "Press {press}, at {5 * (press - 1)}°."
  }

  tab.press_in("Earlier", "enter")
  expect note(tab) == "Press 3, at 10°." and tab.is_disabled("Earlier")
  tab.click("Later")
  expect note(tab) == "Press 4, at 15°."
  tab.press("s")
  expect note(tab) == "Press 12, at 55°."

  tab.click(house(1))
  expect gauges(tab) == "80 mm | 0°" and tab.is_disabled("Study")
  tab.click(house(2))
  expect gauges(tab) == "100 mm | 55°"
}

test "a try that was saved before there was Study carries on" {
  tab = open_blank_tab()
  tab.store(:local, "progress", `{"current":2,"best":[[1,3]]}`)
  tab.store(
    :local,
    "try/2",
    `{"setup":{"nicks":[],"turn":4},"help":"unaided","presses":3,"last_press":{"nicks":[],"turn":2}}`,
  )
  tab.visit("/")
  tab.set_frame_rate(5)
  expect stars_at(tab, 1) == 3 and gauges(tab) == "100 mm | 20°"
  tab.click("Study")
  expect note(tab) == "Press 3, at 10°." and tab.is_disabled("Earlier")

  tab.click("Done")
  press_and_watch(tab)
  tab.click("Study")
  expect note(tab) == "Press 4, at 20°."
  tab.click("Earlier")
  expect note(tab) == "Press 3, at 10°." and tab.is_disabled("Earlier")
}

test "Study isn't available during a press, or after a win" {
  tab = open_feud(1)
  miss_at(tab, 0)
  for degrees in [5, 115] {
    tab.type("Angle", "{degrees}")
    tab.click("Press")
    wait(1s)
    tab.press("s")
    expect tab.is_disabled("Study") and not tab.is_visible("Done")
    wait(3s)
    expect tab.is_enabled("Study") == (degrees == 5)
    if degrees == 5 { tab.click("Try again") }
  }

  tab.press("s")
  expect note(tab) == "2 stars, for 3 presses."
}

test "in Study, nothing scratches, wipes, undoes, turns, hints or presses" {
  tab = open_feud(1)
  press_the_long_scratch(tab)
  tab.click("Try again")

  // The key ends a stroke that's under way.
  move_to(tab, (30, -40))
  tab.pointer_down()
  move_to(tab, (30, -29))
  saved = tab.stored(:local, "try/1")
  tab.press("s")
  move_to(tab, (30, 0))
  tab.pointer_up()

  drag(tab, [(10, 20), (10, 60)])
  drag(tab, [(0, -110), (110, 0)])
  tab.focus(board())
  press_keys(tab, ["a", "d", "d", "p", "control+z", "space", "down", "down", "space"])
  expect tab.texts(css(".controls button, .controls input"))
    == ["Earlier", "Later", "Go from here", "Done"]

  // A drag that began in Study doesn't become a scratch.
  move_to(tab, (10, 20))
  tab.pointer_down()
  tab.press("escape")
  move_to(tab, (10, 60))
  tab.pointer_up()
  expect gauges(tab) == "30 mm | 0°" and tab.stored(:local, "try/1") == saved
  tab.click("Undo")
  expect gauges(tab) == "40 mm | 0°"
}

test "a double click on Study or Done doesn't also hit the button that takes its place" {
  (width, height) = each((360, 640), (844, 390), (1366, 768))
  tab = open_feud(1)
  tab.resize(width, height)
  miss_at(tab, 0)
  tab.double_click("Study")
  expect note(tab) == "Press 1, at 0°."
  tab.double_click("Done")
  expect tab.is_enabled("Angle") and tab.count(css("dialog")) == 0
}

test "How to play explains Study, and Escape closes it without ending Study" {
  tab = open_feud(1)
  miss_at(tab, 0)
  tab.click("Study")
  tab.resize(360, 640)
  tab.click("How to play")
  expect tab.bounding_box(css(".help h2")).y > 0.0
  for words in ["Study a miss", "Go from here", "Study your last miss"] {
    expect tab.has_text(css(".help"), words)
  }

  tab.press("escape")
  expect tab.count(css(".help")) == 0 and note(tab) == "Press 1, at 0°."
  tab.press("escape")
  expect gauges(tab) == "80 mm | 0°"
}
