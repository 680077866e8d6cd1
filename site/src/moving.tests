// Moving a scratch without redrawing it.
import json
import test_tabs { BrowserTab, css, wait }
import ./kept_try { KeptTry }
import ./looking { column, is_on_red_line, looks_scratched, row, seen, surface }
import ./playing {
  board, drag, gauges, house, make_the_long_scratch, miss_at, move_to, note, open_feud,
  press_and_watch, press_keys, take_both_hints,
}
import ./vector { Vector }

with test_tabs

fn is_moving(tab: BrowserTab) -> Bool { tab.attribute("Move", "aria-pressed") == some("true") }

// Presses, and returns the left piece's weight and then the right's.
fn weigh(tab: BrowserTab) -> Text {
  press_and_watch(tab)
  readings = tab.texts(css(".on_table .reading")) + tab.texts(css(".overhang .reading"))
  readings.map(reading => reading.words().list()[1]).join(" ")
}

// This has every nick, to its last digit.
fn saved_try(tab: BrowserTab) -> Text { tab.stored(:local, "try/1") else panic("it was saved") }

fn open_moving() -> BrowserTab {
  tab = open_feud(1)
  make_the_long_scratch(tab)
  tab.click("Move")
  tab
}

test "a scratch that the crack ignored is taken 3 mm nearer, and the miss stays as it was" {
  tab = open_feud(1)
  expect tab.is_disabled("Move")
  make_the_long_scratch(tab)
  expect weigh(tab) == "113.2 114.2" and tab.is_disabled("Move")
  tab.click("Try again")
  near_the_edge = [-40, 0, 40].flat_map(y => row(-10, 10, y))
  line = near_the_edge.filter(point => is_on_red_line(tab, point))
  tab.click("Move")
  drag(tab, [(-55, -35), (-52, -35)])
  expect gauges(tab) == "40 mm | 0°" and not line.is_empty()
  expect near_the_edge.filter(point => is_on_red_line(tab, point)) == line
  expect weigh(tab) == "102.2 125.2"
  tab.click("Study")
  expect note(tab) == "Press 2, at 0°. The crack used 38 of your 40 mm."
  tab.click("Earlier")
  expect note(tab) == "Press 1, at 0°. The crack used 0 of your 40 mm."
}

test "a drag goes the way that it's seen, however the slab is turned" {
  tab = open_feud(1)
  make_the_long_scratch(tab)
  tab.type("Angle", "90")
  tab.click("Move")
  drag(tab, [(0, 0), (0, 10)])
  tab.type("Angle", "0")
  expect weigh(tab) == "106.2 121.2"
}

test "every stroke follows the pointer as it goes, even with no scratch left" {
  tab = open_feud(1)
  make_the_long_scratch(tab)
  drag(tab, [(-15, -30), (-15, 11)])
  expect gauges(tab) == "0 mm | 0°"
  tab.click("Move")
  move_to(tab, (0, 0))
  tab.pointer_down()
  move_to(tab, (-5, 0))
  expect [-30, -25, -20, -15].filter(x => looks_scratched(tab, (x, -10))) == [-30, -20]
  tab.pointer_up()
  expect weigh(tab) == "102.7 124.7"
  tab.click("Study")
  expect note(tab) == "Press 1, at 0°. The crack used 40 of your 80 mm."
}

test "a moved scratch outlasts a reload, and costs no star" {
  tab = open_feud(4)
  tab.type("Angle", "75")
  drag(tab, [(-25, -30), (-25, 11)])
  expect weigh(tab) == "89.2 106.1" and tab.is_visible("0.8 g too light")
  tab.click("Try again")
  tab.click("Move")
  drag(tab, [(0, 0), (5, 0)])
  tab.reload()
  expect not is_moving(tab) and gauges(tab) == "60 mm | 75°"
  expect weigh(tab) == "91.6 103.7" and note(tab) == "3 stars, for 2 presses."
}

test "each drag is one step for Undo, unless it ends where it began" {
  tab = open_moving()
  drawn = saved_try(tab)
  drag(tab, [(0, 0), (3, 3), (-8, 5)])
  moved = saved_try(tab)
  drag(tab, [(0, 0), (30, 10), (0, 0)])
  drag(tab, [(10, 10), (10, 14)])
  expect Set.of([drawn, moved, saved_try(tab)]).size == 3
  for earlier in [moved, drawn] {
    tab.click("Undo")
    expect saved_try(tab) == earlier and is_moving(tab)
  }

  tab.click("Undo")
  expect gauges(tab) == "80 mm | 0°" and not is_moving(tab) and tab.is_disabled("Move")
}

test "a stroke that Undo has taken away doesn't come back with the next move" {
  tab = open_feud(1)
  make_the_long_scratch(tab)
  drag(tab, [(-15, -30), (-15, 11)])
  tab.click("Move")
  drag(tab, [(0, 0), (-8, 0)])
  for _ in 0..2 { tab.click("Undo") }
  drag(tab, [(0, 0), (-5, 0)])
  expect gauges(tab) == "40 mm | 0°" and looks_scratched(tab, (-30, -10))
}

test "each way to turn Move off leaves a drag to scratch again" {
  steps: List<Text> = each(
    ["Move"],
    ["Press", "Try again"],
    ["Hint", "Show the angle"],
    ["Study", "Done"],
    [house(2), house(1)],
    ["Wipe the scratch", "Undo"],
    ["Undo"],
  )

  tab = open_feud(1)
  tab.set_reduced_motion(true)
  miss_at(tab, 0)
  make_the_long_scratch(tab)
  tab.click("Move")
  expect is_moving(tab)
  for step in steps {
    tab.click(step)
    wait(1s)
  }

  before = gauges(tab)
  drag(tab, [(0, -10), (0, 11)])
  expect not is_moving(tab) and gauges(tab) != before
}

test "turning, a hint that's turned down and How to play all leave Move on" {
  tab = open_moving()
  for step in ["Turn right", "Hint", "Cancel", "How to play", "Got it", house(1)] {
    tab.click(step)
  }

  expect is_moving(tab) and gauges(tab) == "40 mm | 5°"
}

test "S leaves Move on if there's no miss, and a hint that asks nothing turns it off" {
  tab = open_feud(2)
  take_both_hints(tab)
  tab.click("Wipe the scratch")
  tab.type("Angle", "10")
  drag(tab, [(10, -70), (10, -49)])
  tab.click("Move")
  tab.press("s")
  expect is_moving(tab)
  tab.click("Hint")
  expect tab.count(css("dialog")) == 0 and not is_moving(tab) and gauges(tab) == "6 mm | 155°"
  tab.click("Undo")
  expect gauges(tab) == "80 mm | 155°"
}

test "the hint's scratch can be moved, and still wins when it's moved back after a reload" {
  tab = open_feud(2)
  take_both_hints(tab)
  press_keys(tab, ["m", "right", "right", "right", "right"])
  expect weigh(tab) == "113.5 118.0"
  tab.reload()
  press_keys(tab, ["m", "left", "left", "left", "left"])
  expect weigh(tab) == "99.9 131.6" and note(tab) == "1 star, for 2 presses and both hints."
}

test "an arrow moves the scratch 5 mm, or 1 mm with Shift, and each is a step for Undo" {
  tab = open_feud(1)
  make_the_long_scratch(tab)
  press_keys(tab, ["m", "right", "right", "shift+right"])
  expect weigh(tab) == "107.5 119.9"
  tab.click("Try again")
  expect not is_moving(tab)
  tab.click("Undo")
  expect weigh(tab) == "106.2 121.2"
  for step in ["Try again", "Undo", "Undo"] { tab.click(step) }
  expect looks_scratched(tab, (-25, -10)) and gauges(tab) == "40 mm | 0°"
}

test "the ring still turns the slab, and after Escape a drag scratches again" {
  tab = open_moving()
  drag(tab, [(0, 0)])
  drag(tab, [(105, 0), (0, 105)])
  expect gauges(tab) == "40 mm | 90°" and is_moving(tab)
  tab.press("escape")
  drag(tab, [(0, -10), (0, 11)])
  expect gauges(tab) == "20 mm | 90°"
  for step in ["Move", "Undo", "Undo"] { tab.click(step) }
  expect gauges(tab) == "80 mm | 90°" and not is_moving(tab) and tab.is_disabled("Move")
}

fn saved_nicks(tab: BrowserTab) -> List<Vector> { json.decode<KeptTry>(saved_try(tab)).setup.nicks }

test "the arrows go the way that they point on the screen, however the slab is turned" {
  tab = open_feud(1)
  drag(tab, [(-25, -12), (-25, -7)])
  tab.type("Angle", "115")
  tab.press("m")
  for (key, x, y) in [
    ("up", 0.0, -5.0), ("shift+left", -1.0, 0.0), ("shift+down", 0.0, 1.0), ("right", 5.0, 0.0),
    ("control+right", 0.0, 0.0),
  ] {
    before = saved_nicks(tab)
    tab.press(key)
    expect before.size == 2 and gauges(tab) == "76 mm | 115°"
    for index, nick in saved_nicks(tab) {
      expect seen(nick - before[index], 23).is_within(0.001, Vector { x, y })
    }
  }
}

test "the arrows move the scratch from any control but the slider, which keeps them" {
  tab = open_feud(1)
  make_the_long_scratch(tab)
  drawn = saved_nicks(tab)
  tab.reload()
  for step in ["Move", "Turn right"] { tab.click(step) }
  tab.press("left")
  expect saved_nicks(tab) != drawn

  // Undo is then disabled, with the focus on it.
  tab.click("Undo")
  expect tab.is_disabled("Undo") and saved_nicks(tab) == drawn
  tab.press("left")
  moved = saved_nicks(tab)
  tab.press_in("Angle", "right")
  expect moved != drawn and saved_nicks(tab) == moved and gauges(tab) == "40 mm | 10°"
  tab.press("escape")
  expect not is_moving(tab)
}

test "Space does nothing while Move is on, and a mark from before is forgotten" {
  tab = open_feud(1)
  make_the_long_scratch(tab)
  drawn = saved_nicks(tab)
  tab.focus(board())
  press_keys(tab, ["space", "down", "down", "m", "space", "down", "down", "space", "up", "up"])
  expect saved_nicks(tab) == drawn and is_moving(tab)
  press_keys(tab, ["m", "down", "space"])
  expect saved_nicks(tab) == drawn and not is_moving(tab)
  press_keys(tab, ["down", "down", "space"])
  expect gauges(tab) == "30 mm | 0°"
}

test "M does nothing with no scratch, during a press, on the plates or in Study" {
  tab = open_feud(1)
  tab.press("m")
  make_the_long_scratch(tab)
  expect gauges(tab) == "40 mm | 0°"
  press_keys(tab, ["p", "m"])
  wait(4s)
  pressed = saved_try(tab)
  press_keys(tab, ["m", "right", "s", "m", "right", "escape"])
  expect not is_moving(tab) and saved_try(tab) == pressed
}

test "a key in the middle of a move ends it there, as one step for Undo" {
  set_time_limit(2m)
  tab = open_moving()
  tab.set_reduced_motion(true)
  drawn = saved_nicks(tab)
  interruptions: List<List<Text>> = [
    ["d", "a"],
    ["m"],
    ["escape"],
    ["p", "p"],
    ["s", "escape"],
    ["left", "control+z"],
  ]
  for keys in interruptions {
    if not is_moving(tab) { tab.press("m") }
    move_to(tab, (0, 0))
    tab.pointer_down()
    move_to(tab, (-5, 0))
    moved = saved_nicks(tab)
    press_keys(tab, keys)
    move_to(tab, (-20, 20))
    tab.pointer_up()
    expect saved_nicks(tab) == moved and moved != drawn
    tab.press("control+z")
    expect saved_nicks(tab) == drawn
  }
}

// A peanut lies at (16, -18), and the rim is under 100 mm from the pivot.
test "a scratch gets its shape back after a nut or the rim, even with an Undo on the way" {
  (forth, back, count) = each(("right", "left", 8), ("up", "down", 14))
  tab = open_moving()
  drawn = saved_nicks(tab)
  for _ in 0..=count { tab.press(forth) }
  tab.press("control+z")
  bent = saved_nicks(tab)
  expect gauges(tab) == "40 mm | 0°"
  expect any i in 1..20 { not (bent[i] - bent[0]).is_within(1.0, drawn[i] - drawn[0]) }
  for _ in 0..count { tab.press(back) }
  expect saved_nicks(tab) == drawn
}

test "a winning stroke that's pressed on a pistachio and moved back still wins" {
  steps: List<Text> = each(
    ["reload"],
    ["Try again"],
    ["Try again", "Wipe the scratch", "reload", "Study", "Go from here"],
  )

  tab = open_feud(7)
  tab.type("Angle", "255")
  drag(tab, [(-6, -23), (-26, -8), (-25, 7), (-18, 22)])
  press_keys(tab, ["m", "right", "right"])
  expect weigh(tab) == "86.3 102.5"
  for step in steps {
    if step == "reload" { tab.reload() } else { tab.click(step) }
    wait(1s)
  }

  press_keys(tab, ["m", "left", "left"])
  expect weigh(tab) == "81.5 107.3" and note(tab) == "3 stars, for 2 presses."
}

test "a stroke that's drawn while another lies across a peanut keeps its place beside that one" {
  tab = open_moving()
  drag(tab, [(0, 0), (41, 0)])
  tab.click("Move")
  drag(tab, [(40, -60), (40, -39)])
  for step in [house(2), house(1), "Move"] { tab.click(step) }
  drag(tab, [(0, 0), (-41, 0)])
  expect (column(-25, -28, 10) + column(-1, -58, -40)).all(point => looks_scratched(tab, point))
  expect gauges(tab) == "20 mm | 0°"
}

// The rim is 96 mm below the pivot. This looks beside the edge's dashes, which hide the groove.
test "a drag over the rim stops there, and the scratch comes back at its full length" {
  tab = open_feud(1)
  tab.resize(1600, 1100)
  drag(tab, [(0, 40), (0, 81)])
  tab.click("Move")
  drag(tab, [(0, 0), (0, 60)])
  expect column(1, 63, 95).all(point => surface(tab, point) != :sugar)
  expect surface(tab, (1, 57)) == :sugar
  tab.reload()
  tab.click("Move")
  drag(tab, [(0, 0), (0, -21)])
  expect column(1, 42, 80).all(point => surface(tab, point) != :sugar)
  expect surface(tab, (1, 86)) == :sugar
}

test "the arrows stop at the rim, and the next one starts from there" {
  tab = open_moving()
  for _ in 0..60 { tab.press("up") }
  expect saved_nicks(tab)[19].is_within(0.01, Vector { x: -25.0, y: -63.0 })
  tab.press("down")
  expect saved_nicks(tab)[19].is_within(0.01, Vector { x: -25.0, y: -58.0 })

  // Those that went nowhere weren't steps for Undo.
  for _ in 0..2 { tab.press("control+z") }
  expect saved_nicks(tab)[19].is_within(0.01, Vector { x: -25.0, y: -60.0 })
}

test "after a tap and an Undo, a drag starts from where the scratch lies" {
  tab = open_moving()
  drag(tab, [(0, 0), (-5, 0)])
  drag(tab, [(0, 0)])
  tab.click("Undo")
  drag(tab, [(0, 0), (10, 0)])
  expect looks_scratched(tab, (-15, -10)) and not looks_scratched(tab, (-20, -10))
}

test "a scratch that's moved onto a nut or off the slab outlasts a reload, with its press" {
  tab = open_moving()
  drag(tab, [(0, 0), each((41, 0), (-20, -100))])
  weights = weigh(tab)
  tab.reload()
  expect gauges(tab) == "40 mm | 0°" and weigh(tab) == weights
  tab.click("Study")
  expect note(tab).starts_with("Press 2, ")
}

// An earlier build saved this, after a press with the long scratch and another with it moved 41 mm
// to the right, onto a peanut. Players have such texts, so it mustn't be made afresh.
const moved_try: Str = embed "moved_try.json"

test "a moved scratch that an earlier build saved has its misses and its shape" {
  tab = open_feud(1)
  tab.store(:local, "try/1", moved_try)
  tab.reload()
  tab.click("Study")
  expect note(tab) == "Press 2, at 0°. The crack used 28 of your 40 mm."
  tab.click("Earlier")
  expect note(tab) == "Press 1, at 0°. The crack used 0 of your 40 mm."
  for step in ["Done", "Move"] { tab.click(step) }
  drag(tab, [(0, 0), (-38, 0)])
  expect weigh(tab) == "102.2 125.2"
}

test "How to play explains Move, and Escape closes it without turning Move off" {
  tab = open_moving()
  drawn = saved_try(tab)
  tab.click("How to play")
  for words in ["Choose Move", "across a nut it may part there", "Move the scratch"] {
    expect tab.has_text(css(".help"), words)
  }

  press_keys(tab, ["right", "escape"])
  expect tab.count(css(".help")) == 0 and is_moving(tab) and saved_try(tab) == drawn
}
