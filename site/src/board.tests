import test_tabs { BrowserTab, wait }
import ./looking { color, column, has_red_line, is_on_red_line, looks_scratched, row }
import ./playing { board, drag, gauges, miss_at, move_to, open_feud, pixel, press_and_watch, text }

with test_tabs

test "a drag on the slab leaves a scratch there, which turns with the slab" {
  tab = open_feud(2)
  expect not looks_scratched(tab, (10, -60))
  drag(tab, [(10, -70), (10, -49)])
  expect text(tab, "#scratch-left") == "80 mm" and text(tab, "#angle") == "0°"
  expect looks_scratched(tab, (10, -60))

  tab.type("Angle", "90")
  wait(1s)
  expect looks_scratched(tab, (60, 10)) and not looks_scratched(tab, (10, -60))

  drag(tab, [(10, -70), (10, -49)])
  expect looks_scratched(tab, (10, -60))
}

test "a drag on the ring turns the slab, and doesn't scratch it" {
  tab = open_feud(2)
  drag(tab, [(0, -110), (40, -40), (110, 0)])
  expect text(tab, "#angle") == "90°" and text(tab, "#scratch-left") == "100 mm"
  drag(tab, [(-110, 0), (-78, 78)])
  expect text(tab, "#angle") == "45°"
}

test "a drag from just off the rim scratches, and one from further out turns the slab" {
  tab = open_feud(1)
  drag(tab, [(0, 101), (0, 60)])
  expect gauges(tab) == "44 mm | 0°"
  tab.click("Wipe the scratch")
  drag(tab, [(0, 106), (0, 60), (-60, 0)])
  expect gauges(tab) == "80 mm | 90°"
}

test "the scratch runs out, and Undo takes back a stroke or a wipe" {
  tab = open_feud(2)
  drag(tab, [(5, 5), (5, 5)])
  expect tab.is_disabled("Undo") and tab.is_disabled("Wipe the scratch")

  drag(tab, [(10, -70), (10, -49)])
  drag(tab, [(0, -80), (0, 80), (30, -80)])
  expect text(tab, "#scratch-left") == "0 mm"
  tab.click("Wipe the scratch")
  expect text(tab, "#scratch-left") == "100 mm" and not looks_scratched(tab, (10, -60))

  for left in ["0 mm", "80 mm", "100 mm"] {
    tab.click("Undo")
    expect text(tab, "#scratch-left") == left
  }

  expect tab.is_disabled("Undo")
}

test "moving the pointer after letting go doesn't scratch" {
  tab = open_feud(2)
  drag(tab, [(10, -70), (10, -49)])
  move_to(tab, (10, 0))
  expect text(tab, "#scratch-left") == "80 mm"
}

test "a second finger doesn't disturb the first one's scratch" {
  tab = open_feud(2)
  (start, end, stray) = (pixel(tab, (10, -70)), pixel(tab, (10, -49)), pixel(tab, (110, 0)))
  tab.finger_down(board(), start.0, start.1)
  tab.finger_down(board(), stray.0, stray.1, finger: 2)
  tab.finger_move(board(), stray.0, stray.1 + 80.0, finger: 2)
  tab.finger_up(finger: 2)
  tab.finger_move(board(), end.0, end.1)
  tab.finger_up()
  expect text(tab, "#scratch-left") == "80 mm" and text(tab, "#angle") == "0°"
}

test "a press puts the pieces on the scales, and trying again brings the slab back as it was" {
  tab = open_feud(2)
  drag(tab, [(10, -70), (10, -49)])
  tab.click("Press")
  wait(3.5s)
  expect color(tab, (0, -80)).a < 60 and color(tab, (-64, -81)).b > 220

  drag(tab, [(-60, -40), (-60, 0)])
  expect tab.is_disabled("Angle") and tab.is_disabled("Undo")
  tab.click("Try again")
  expect text(tab, "#scratch-left") == "80 mm" and color(tab, (0, -80)).a == 255
}

test "pressing twice doesn't cut the show short, but touching the board does" {
  tab = open_feud(2)
  tab.double_click("Press")
  wait(1s)
  expect not tab.is_visible("Try again") and tab.is_disabled("Angle")
  tab.click(board())
  expect tab.is_visible("Try again")
}

test "the slab keeps moving while it's turned on every frame" {
  tab = open_feud(2)
  drag(tab, [(10, -70), (10, -49)])
  for _ in 0..3 {
    tab.click("Turn right")
    wait(200ms)
  }

  expect not looks_scratched(tab, (10, -60))
}

fn is_green(tab: BrowserTab, point: (Int, Int)) -> Bool {
  color(tab, point).g > color(tab, point).r + 10
}

// One pistachio lies 46 mm to the right of the pivot, and so it goes with the overhang.
test "a nut is drawn where it lies, and then on the plate of the neighbor who gets it" {
  tab = open_feud(2)
  expect is_green(tab, (47, 2)) and not is_green(tab, (-47, -2))
  press_and_watch(tab)
  expect is_green(tab, (75, -24))

  tab.click("Try again")
  tab.type("Angle", "180")
  press_and_watch(tab)
  expect is_green(tab, (-75, -28)) and not is_green(tab, (75, -24))
}

test "the last crack is drawn where it ran, and turns with the slab" {
  tab = open_feud(2)
  tab.resize(1600, 1100)
  tab.type("Angle", "90")
  wait(1s)
  beside = column(30, -12, -8)
  uncracked = beside.map(point => color(tab, point))

  miss_at(tab, 0)
  tab.type("Angle", "90")
  wait(1s)
  expect has_red_line(tab, column(30, -2, 2)) and not has_red_line(tab, beside)
  expect beside.map(point => color(tab, point)) == uncracked
}

test "on a phone the last crack is bold, and a scratch that it followed still shows" {
  tab = open_feud(1)
  tab.resize(360, 640)
  drag(tab, [(-25, -30), (-25, 11)])
  drag(tab, [(-25, -30), (-10, -45)])
  press_and_watch(tab)
  tab.click("Try again")
  for y in [50, 60, 70] {
    expect row(-20, 20, y).count(point => is_on_red_line(tab, point)) >= 2
  }

  for y in [-25, -15, -5, 5] {
    across = row(-29, -21, y)
    expect has_red_line(tab, across) and across.any(point => looks_scratched(tab, point))
  }
}
