// A try outlasts a reload, a closed page and a visit elsewhere.
import json
import random { Rng }
import test_tabs { BrowserTab, css, open_blank_tab, wait }
import ./batches
import ./edge { Turn }
import ./kept_try { KeptTry }
import ./lane
import ./looking { column, has_red_line, looks_scratched, seen }
import ./playing {
  drag, gauges, house, move_to, note, open_feud, press_and_watch, press_keys, show_the_angle,
  stars_at, take_both_hints, text,
}
import ./puzzle { Puzzle }

with test_tabs

fn scratch_the_cat(tab: BrowserTab) {
  tab.click(house(8))
  drag(tab, [(0, -60), (0, -19)])
  tab.click("Turn right")
}

test "a scratch and its angle outlast a visit elsewhere and a reload" {
  tab = open_feud(1)
  scratch_the_cat(tab)
  tab.click(house(3))
  tab.reload()
  tab.click(house(8))
  expect gauges(tab) == "30 mm | 5°" and looks_scratched(tab, (4, -50))
  press_and_watch(tab)
  expect text(tab, ".neighbor h2") == "Mr. Halloran | Professor Ito"
  expect text(tab, ".on_table .reading") == "Got 100.0 g with 5 peanuts, 3 pistachios"
  expect text(tab, ".overhang .reading").starts_with("Got 95.7 g ")
}

test "a reload doesn't forgive a hint" {
  tab = open_feud(1)
  show_the_angle(tab)
  tab.reload()
  expect gauges(tab) == "80 mm | 115°"
  tab.click("Hint")
  expect tab.is_visible("Show the scratch too?")
  tab.click("Cancel")
  press_and_watch(tab)
  expect note(tab) == "2 stars, for 1 press and one hint."
}

test "a press counts even if the player leaves while the crack is running" {
  tab = open_feud(1)
  tab.resize(1600, 1100)
  beside_the_edge = [-2, -1, 1, 2].flat_map(x => column(x, -12, -9))
  expect not has_red_line(tab, beside_the_edge)
  tab.click("Press")
  wait(600ms)
  tab.reload()
  expect tab.is_enabled("Angle") and has_red_line(tab, beside_the_edge)
  expect text(tab, ".missed") == "Last try: 2 too few | Last try: 2 too few"

  press_and_watch(tab)
  tab.click(house(2))
  tab.click(house(1))
  tab.type("Angle", "115")
  press_and_watch(tab)
  expect note(tab) == "2 stars, for 3 presses."
}

test "the hint's scratch outlasts a reload, and a win ends the try" {
  tab = open_feud(2)
  take_both_hints(tab)
  tab.reload()
  expect gauges(tab) == "6 mm | 155°"
  press_and_watch(tab)
  expect note(tab) == "1 star, for 1 press and both hints."
  tab.reload()
  expect gauges(tab) == "100 mm | 0°"
  expect tab.attribute(house(2), "aria-label") == some("No. 2, The Bagpipes, 1 star")
}

test "a replay starts blank, is saved like any other try, and can earn three stars" {
  tab = open_feud(1)
  show_the_angle(tab)
  press_and_watch(tab)
  tab.click("Replay")
  expect gauges(tab) == "80 mm | 0°" and tab.count(css(".neighbor small")) == 0
  tab.type("Angle", "115")
  tab.reload()
  press_and_watch(tab)
  expect note(tab) == "3 stars, for 1 press."
}

test "a stroke is kept even if the page closes in the middle of it" {
  tab = open_feud(2)
  move_to(tab, (10, -70))
  tab.pointer_down()
  move_to(tab, (10, -49))
  tab.close()
  expect gauges(open_feud(2)) == "80 mm | 0°"
}

fn with_earlier_miss(saved: Str, miss: Str) -> Text {
  saved.replace(`"earlier_misses":[]`, `"earlier_misses":[` + miss + "]")
}

test "a saved try that's damaged or impossible starts blank, and costs nothing else" {
  set_time_limit(3m)
  tab = open_feud(1)
  tab.type("Angle", "115")
  press_and_watch(tab)
  tab.click("Fresh batches")
  show_the_angle(tab)
  hinted = text(tab, ".note p, #angle")
  scratch_the_cat(tab)

  honest = tab.stored(:local, "try/8") else panic("the scratch was saved")
  var too_long = json.decode<KeptTry>(honest)
  too_long.setup.nicks += copy too_long.setup.nicks
  missed = `"last_press":{"nicks":[],"turn":0},"presses":`
  pressed = honest.replace(`"presses":0`, "{missed}4")
  for (saved, shown) in [
    (pressed, "30 mm | 5°"),
    (honest.replace(`"presses":0`, "{missed}9007199254740991"), "70 mm | 0°"),
    (with_earlier_miss(pressed, `{"nicks":[],"turn":3}`), "30 mm | 5°"),
    (with_earlier_miss(pressed, `{"nicks":[{"x":500,"y":0}],"turn":3}`), "70 mm | 0°"),
    (honest.replace(`"turn":1`, `"turn":72`), "70 mm | 0°"),
    (honest.replace("unaided", "cheated"), "70 mm | 0°"),
    (Text(honest.first_bytes(100)), "70 mm | 0°"),
    (json.encode(too_long), "70 mm | 0°"),
  ] {
    tab.store(:local, "try/8", saved)
    tab.reload()
    expect gauges(tab) == shown and stars_at(tab, 1) == 3
  }

  tab.click("Fresh batches")
  expect text(tab, ".note p, #angle") == hinted and hinted.starts_with("The answer is at")
  tab.click("Hint")
  expect tab.is_visible("Show the scratch too?")
}

test "if the browser can't save, a try still outlasts a visit, and is saved when there's room" {
  tab = open_feud(1)
  tab.click("Turn right")
  tab.set_storage_full(true)
  show_the_angle(tab)
  scratch_the_cat(tab)
  tab.click("Dismiss")
  tab.click(house(1))
  tab.press("p")
  wait(4s)
  expect note(tab) == "2 stars, for 1 press and one hint."
  tab.click(house(2))
  tab.click(house(1))
  expect gauges(tab) == "80 mm | 0°" and tab.count(css(".street .earned")) == 2

  tab.set_storage_full(false)
  tab.press("d")
  tab.click(house(8))
  tab.reload()
  expect gauges(tab) == "30 mm | 5°" and tab.count(css(".street .earned")) == 2
}

test "two tabs on different feuds keep both tries, and one that's only looking spoils neither" {
  (first, second, idle) = (open_feud(1), open_feud(2), open_feud(1))
  first.click("Turn left")
  second.click("Turn right")
  first.click("Turn left")
  idle.click(house(2))
  expect gauges(idle) == "100 mm | 5°"
  idle.click(house(1))
  expect gauges(idle) == "80 mm | 350°"
}

table Place | number: Int {
  hedge     | 1
  cat       | 8
  batch     | 13
}

fn Place.puzzle(self) -> Puzzle {
  (if self == :batch { batches.open(1) } else { lane.open(lane.LaneNumber(@number)) }).puzzle
}

type Action =
  | scratch(x: Int, y: Int)
  | carry(x: Int, y: Int)
  | turn(Turn)
  | wipe
  | undo_a_stroke
  | hint
  | press

type Absence = reload | closed_page | visit | study

fn draw_action(edit rng: Rng) -> Action {
  scratch = Action.scratch(rng.below(85) - 42, rng.below(85) - 42)
  acts = [scratch, :turn(rng.below(edge.notch_count)), :wipe, :undo_a_stroke, :hint, :press, :press]
  acts[rng.below(acts.size)]
}

fn make(tab: BrowserTab, act: Action) {
  match act {
    :scratch(x, y) => drag(tab, [(0, -20), (x, y)])
    :carry(x, y) => {
      tab.click("Move")
      drag(tab, [(0, 0), (x, y)])
      tab.click("Move")
    }
    :turn(turn) => tab.type("Angle", "{5 * turn}")
    :wipe => if tab.is_enabled("Wipe the scratch") { tab.click("Wipe the scratch") }
    :undo_a_stroke => {
      left = gauges(tab)
      drag(tab, [(0, 0), (0, 40)])
      if gauges(tab) != left { tab.click("Undo") }
    }
    :hint => {
      tab.click("Hint")
      for offer in ["Show the angle", "Show the scratch"] {
        if tab.is_visible(offer) { tab.click(offer) }
      }
    }
    :press => tab.click("Press")
  }
}

fn open_place(place: Place, browser: Str) -> BrowserTab {
  tab = open_blank_tab(browser: browser)
  tab.set_reduced_motion(true)
  tab.set_frame_rate(2)
  tab.visit("/")
  tab.click(house(place.number))
  tab
}

fn leave_and_return(edit tab: BrowserTab, place: Place, absence: Absence) {
  match absence {
    :reload => tab.reload()
    :closed_page => {
      tab.close()
      tab = open_place(place, "leaver")
    }
    :visit => {
      tab.click(house(3))
      tab.click("Turn left")
      tab.click(house(place.number))
    }
    :study => {
      tab.press("s")
      if not tab.is_visible("Done") { return carry_on(tab) }
      if tab.is_enabled("Earlier") { tab.click("Earlier") }
      drag(tab, [(-30, -40), (20, 30), (110, 0)])
      press_keys(tab, ["d", "p", "control+z"])
      tab.click("Done")
    }
  }
}

fn carry_on(tab: BrowserTab) {
  for button in ["Try again", "Replay"] {
    if tab.is_visible(button) { tab.click(button) }
  }
}

fn win_by_hand(tab: BrowserTab, made: Puzzle) {
  turn = made.answer.turn
  for act in [Action.wipe, :turn(turn)] { make(tab, act) }
  points = made.sketch.stroke.map(point => seen(point, turn)).map(point => {
    (point.x.round().to_int_clamped(-120, 120), point.y.round().to_int_clamped(-120, 120))
  })

  if not points.is_empty() { drag(tab, points) }
  tab.click("Press")
}

fn state_of_play(tab: BrowserTab) -> Text { text(tab, ".note, .neighbor, #scratch-left, #angle") }

// Two players make the same moves, and one of them leaves after each.
fn expect_leaving_changes_nothing(place: Place, steps: [(Action, Absence)]) {
  var stayer = open_place(place, "stayer"), leaver = open_place(place, "leaver")
  for (act, absence) in steps {
    for tab in [stayer, leaver] { make(tab, act) }
    expect state_of_play(leaver) == state_of_play(stayer)

    // The street doesn't lead back to a batch that's been won.
    if place == :batch and stayer.is_visible("Replay") { return }
    carry_on(stayer)
    leave_and_return(edit leaver, place, absence)
    expect state_of_play(leaver) == state_of_play(stayer)
  }

  for tab in [stayer, leaver] { tab.click("Press") }
  expect state_of_play(leaver) == state_of_play(stayer)
  for tab in [stayer, leaver] {
    carry_on(tab)
    win_by_hand(tab, place.puzzle())
  }

  expect stayer.is_visible("Replay") and state_of_play(leaver) == state_of_play(stayer)
}

// A run takes ten seconds in Chromium, which is too long for a hundred generated inputs.
test "leaving a feud and coming back changes no break and no stars" {
  set_time_limit(3m)
  seed = each(0..6)
  var rng = random.new(seed), steps = List<(Action, Absence)>()
  for _ in 0..6 {
    steps.push((draw_action(edit rng), Absence.all[rng.below(3)]))
  }

  expect_leaving_changes_nothing(Place.all[seed % 3], steps)
}

test "every kind of move outlasts every kind of absence" {
  set_time_limit(3m)
  acts = [Action.scratch(20, 30), :undo_a_stroke, :turn(9), :press, :wipe, :hint, :hint]
  (place, absence) = each((Place.hedge, Absence.closed_page), (:cat, :reload), (:batch, :visit))
  expect_leaving_changes_nothing(place, acts.map(act => (act, absence)))
}

test "a scratch that's moved among the nuts and past the rim outlasts every kind of absence" {
  set_time_limit(3m)
  acts = [Action.scratch(20, 30), :hint, :carry(12, -9), :press, :carry(-20, 90)]
  (place, absence) = each((Place.cat, Absence.closed_page), (:batch, :visit))
  expect_leaving_changes_nothing(place, acts.map(act => (act, absence)))
}

test "studying after every move changes no break and no stars" {
  set_time_limit(3m)
  acts = [Action.press, :scratch(20, 30), :turn(9), :press, :undo_a_stroke, :wipe, :hint]
  (place, count) = each((Place.hedge, 1), (:cat, 3), (Place.batch, acts.size))
  expect_leaving_changes_nothing(place, acts[..count].map(act => (act, Absence.study)))
}

test "the longest scratch outlasts a reload, with the miss that it made" {
  tab = open_feud(3)
  drag(tab, [(-20, -80), (-20, 80), (20, 80), (20, -80)])
  press_and_watch(tab)
  tab.click("Try again")
  before = state_of_play(tab)
  tab.reload()
  expect gauges(tab) == "0 mm | 0°" and state_of_play(tab) == before
}
