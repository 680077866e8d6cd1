// Moving a scratch without redrawing it.
import test_tabs { BrowserTab, css, wait }
import ./looking { is_red }
import ./playing {
  color, drag, gauges, house, looks_scratched, make_the_long_scratch, miss_at, move_to, note,
  open_feud, press_and_watch,
}

with test_tabs

fn is_moving(tab: BrowserTab) -> Bool { tab.attribute("Move", "aria-pressed") == some("true") }

// Presses, and returns the left piece's weight and then the right's.
fn weigh(tab: BrowserTab) -> Text {
  press_and_watch(tab)
  readings = tab.texts(css(".on_table .reading")) + tab.texts(css(".overhang .reading"))
  readings.map(reading => reading.words().list()[1]).join(" ")
}

// This has every nick, to its last digit.
fn saved_try(tab: BrowserTab) -> Text { tab.stored(:local, "try/1") else panic("it was saved") }

fn open_moving() -> BrowserTab {
  tab = open_feud(1)
  make_the_long_scratch(tab)
  tab.click("Move")
  tab
}

fn red_line(tab: BrowserTab) -> List<Bool> {
  [-40, 0, 40].flat_map(y => List.filled_by(21, x => is_red(color(tab, (x - 10, y)))))
}

test "a scratch that the crack ignored is taken 3 mm nearer, and the miss stays as it was" {
  tab = open_feud(1)
  expect tab.is_disabled("Move")
  make_the_long_scratch(tab)
  expect weigh(tab) == "113.2 114.2" and tab.is_disabled("Move")
  tab.click("Try again")
  line = red_line(tab)
  tab.click("Move")
  drag(tab, [(-55, -35), (-52, -35)])
  expect gauges(tab) == "40 mm | 0°" and red_line(tab) == line and line.has(true)
  expect weigh(tab) == "102.2 125.2"
  tab.click("Study")
  expect note(tab) == "Press 2, at 0°. The crack used 38 of your 40 mm."
  tab.click("Earlier")
  expect note(tab) == "Press 1, at 0°. The crack used 0 of your 40 mm."
}

test "a drag goes the way that it's seen, however the slab is turned" {
  tab = open_feud(1)
  make_the_long_scratch(tab)
  tab.type("Angle", "90")
  tab.click("Move")
  drag(tab, [(0, 0), (0, 10)])
  tab.type("Angle", "0")
  expect weigh(tab) == "106.2 121.2"
}

test "every stroke follows the pointer as it goes, even with no scratch left" {
  tab = open_feud(1)
  make_the_long_scratch(tab)
  drag(tab, [(-15, -30), (-15, 11)])
  expect gauges(tab) == "0 mm | 0°"
  tab.click("Move")
  move_to(tab, (0, 0))
  tab.pointer_down()
  move_to(tab, (-5, 0))
  expect [-30, -25, -20, -15].filter(x => looks_scratched(tab, (x, -10))) == [-30, -20]
  tab.pointer_up()
  expect weigh(tab) == "102.7 124.7"
  tab.click("Study")
  expect note(tab) == "Press 1, at 0°. The crack used 40 of your 80 mm."
}

test "a moved scratch outlasts a reload, and costs no star" {
  tab = open_feud(4)
  tab.type("Angle", "75")
  drag(tab, [(-25, -30), (-25, 11)])
  expect weigh(tab) == "89.2 106.1" and tab.is_visible("0.8 g too light")
  tab.click("Try again")
  tab.click("Move")
  drag(tab, [(0, 0), (5, 0)])
  tab.reload()
  expect not is_moving(tab) and gauges(tab) == "60 mm | 75°"
  expect weigh(tab) == "91.6 103.7" and note(tab) == "3 stars, for 2 presses."
}

test "each drag is one step for Undo, unless it ends where it began" {
  tab = open_moving()
  drawn = saved_try(tab)
  drag(tab, [(0, 0), (3, 3), (-8, 5)])
  moved = saved_try(tab)
  drag(tab, [(0, 0), (30, 10), (0, 0)])
  drag(tab, [(10, 10), (10, 14)])
  expect Set.of([drawn, moved, saved_try(tab)]).size == 3
  for earlier in [moved, drawn] {
    tab.click("Undo")
    expect saved_try(tab) == earlier and is_moving(tab)
  }

  tab.click("Undo")
  expect gauges(tab) == "80 mm | 0°" and not is_moving(tab) and tab.is_disabled("Move")
}

test "a stroke that Undo has taken away doesn't come back with the next move" {
  tab = open_feud(1)
  make_the_long_scratch(tab)
  drag(tab, [(-15, -30), (-15, 11)])
  tab.click("Move")
  drag(tab, [(0, 0), (-8, 0)])
  for _ in 0..2 { tab.click("Undo") }
  drag(tab, [(0, 0), (-5, 0)])
  expect gauges(tab) == "40 mm | 0°" and looks_scratched(tab, (-30, -10))
}

test "each way to turn Move off leaves a drag to scratch again" {
  steps: List<Text> = each(
    ["Move"],
    ["Press", "Try again"],
    ["Hint", "Show the angle"],
    ["Study", "Done"],
    [house(2), house(1)],
    ["Wipe the scratch", "Undo"],
    ["Undo"],
  )

  tab = open_feud(1)
  tab.set_reduced_motion(true)
  miss_at(tab, 0)
  make_the_long_scratch(tab)
  tab.click("Move")
  expect is_moving(tab)
  for step in steps {
    tab.click(step)
    wait(1s)
  }

  before = gauges(tab)
  drag(tab, [(0, -10), (0, 11)])
  expect not is_moving(tab) and gauges(tab) != before
}

test "turning, a hint that's turned down and How to play all leave Move on" {
  tab = open_moving()
  for step in ["Turn right", "Hint", "Cancel", "How to play", "Got it", house(1)] {
    tab.click(step)
  }

  expect is_moving(tab) and gauges(tab) == "40 mm | 5°"
}
