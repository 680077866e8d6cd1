// A try outlasts a reload, a closed page and a visit elsewhere.
import test_tabs { BrowserTab, open_blank_tab, wait }
import ./batches
import ./edge { Turn }
import ./lane
import ./looking { seen }
import ./puzzle { Puzzle }
import ./playing {
  color, drag, house, looks_scratched, open_feud, press_and_watch, take_both_hints, text,
}

with test_tabs

fn gauges(tab: BrowserTab) -> Text { text(tab, "#scratch-left, #angle") }

fn show_the_angle(tab: BrowserTab) {
  tab.click("Hint")
  tab.click("Show the angle")
}

fn scratch_the_cat(tab: BrowserTab) {
  tab.click(house(8))
  drag(tab, [(0, -60), (0, -19)])
  tab.click("Turn right")
}

test "a scratch and its angle outlast a visit elsewhere and a reload" {
  tab = open_feud(1)
  scratch_the_cat(tab)
  tab.click(house(3))
  tab.reload()
  tab.click(house(8))
  expect gauges(tab) == "30 mm | 5°" and looks_scratched(tab, (4, -50))
  press_and_watch(tab)
  expect text(tab, ".neighbor h2") == "Mr. Halloran | Professor Ito"
  expect text(tab, ".on_table .reading") == "Got 100.0 g with 5 peanuts, 3 pistachios"
  expect text(tab, ".overhang .reading").starts_with("Got 95.7 g ")
}

test "a reload doesn't forgive a hint" {
  tab = open_feud(1)
  show_the_angle(tab)
  tab.reload()
  expect gauges(tab) == "80 mm | 115°"
  tab.click("Hint")
  expect tab.is_visible("Show the scratch too?")
  tab.click("Cancel")
  press_and_watch(tab)
  expect text(tab, ".note p") == "2 stars, for 1 press and one hint."
}

// The sugar has plenty of green in it, and the red line has little.
fn has_red_line(tab: BrowserTab) -> Bool {
  [-2, -1, 1, 2].any(x => [-12, -11, -10, -9].any(y => color(tab, (x, y)).g < 135))
}

test "a press counts even if the player leaves while the crack is running" {
  tab = open_feud(1)
  tab.resize(1600, 1100)
  expect not has_red_line(tab)
  tab.click("Press")
  wait(600ms)
  tab.reload()
  expect tab.is_enabled("Angle") and has_red_line(tab)
  expect text(tab, ".missed") == "Last try: 2 too few | Last try: 2 too few"

  press_and_watch(tab)
  tab.click(house(2))
  tab.click(house(1))
  tab.type("Angle", "115")
  press_and_watch(tab)
  expect text(tab, ".note p") == "2 stars, for 3 presses."
}

test "the hint's scratch outlasts a reload, and a win ends the try" {
  tab = open_feud(2)
  take_both_hints(tab)
  tab.reload()
  expect gauges(tab) == "6 mm | 155°"
  press_and_watch(tab)
  expect text(tab, ".note p") == "1 star, for 1 press and both hints."
  tab.reload()
  expect gauges(tab) == "100 mm | 0°"
  expect tab.attribute(house(2), "aria-label") == some("No. 2, The Bagpipes, 1 star")
}

table Place | number: Int {
  hedge     | 1
  cat       | 8
  batch     | 13
}

fn Place.puzzle(self) -> Puzzle {
  (if self == :batch { batches.open(1) } else { lane.open(lane.LaneNumber(@number)) }).puzzle
}

type Move = scratch(x: i8, y: i8) | turn(Turn) | wipe | undo_a_stroke | hint | press
type Absence = reload | closed_page | visit
type Steps = List<(Move, Absence)> where it.size <= 5

fn make(tab: BrowserTab, move: Move) {
  match move {
    :scratch(x, y) => drag(tab, [(0, -20), (x / 3, y / 3)])
    :turn(turn) => tab.type("Angle", "{5 * turn}")
    :wipe => if tab.is_enabled("Wipe the scratch") { tab.click("Wipe the scratch") }
    :undo_a_stroke => {
      left = gauges(tab)
      drag(tab, [(0, 0), (0, 40)])
      if gauges(tab) != left { tab.click("Undo") }
    }
    :hint => {
      tab.click("Hint")
      for offer in ["Show the angle", "Show the scratch"] {
        if tab.is_visible(offer) { tab.click(offer) }
      }
    }
    :press => tab.click("Press")
  }
}

fn open_place(place: Place, browser: Str) -> BrowserTab {
  tab = open_blank_tab(browser: browser)
  tab.set_reduced_motion(true)
  tab.set_frame_rate(2)
  tab.visit("/")
  tab.click(house(place.number))
  tab
}

fn leave_and_return(edit tab: BrowserTab, place: Place, absence: Absence) {
  match absence {
    :reload => tab.reload()
    :closed_page => {
      tab.close()
      tab = open_place(place, "leaver")
    }
    :visit => {
      tab.click(house(3))
      tab.click("Turn left")
      tab.click(house(place.number))
    }
  }
}

fn carry_on(tab: BrowserTab) {
  for button in ["Try again", "Replay"] {
    if tab.is_visible(button) { tab.click(button) }
  }
}

fn win_by_hand(tab: BrowserTab, made: Puzzle) {
  turn = made.answer.turn
  for move in [Move.wipe, :turn(turn)] { make(tab, move) }
  points = made.sketch.stroke.map(point => seen(point, turn)).map(point => {
    (point.x.round().to_int_clamped(-120, 120), point.y.round().to_int_clamped(-120, 120))
  })

  if not points.is_empty() { drag(tab, points) }
  tab.click("Press")
}

fn state_of_play(tab: BrowserTab) -> Text { text(tab, ".note, .neighbor, #scratch-left, #angle") }

// Two players make the same moves, and one of them leaves after each.
fn expect_leaving_changes_nothing(place: Place, steps: [(Move, Absence)]) {
  var stayer = open_place(place, "stayer"), leaver = open_place(place, "leaver")
  for (move, absence) in steps {
    for tab in [stayer, leaver] { make(tab, move) }
    expect state_of_play(leaver) == state_of_play(stayer)

    // The street doesn't lead back to a batch that's been won.
    if place == :batch and stayer.is_visible("Replay") { return }
    carry_on(stayer)
    leave_and_return(edit leaver, place, absence)
    expect state_of_play(leaver) == state_of_play(stayer)
  }

  for tab in [stayer, leaver] { tab.click("Press") }
  expect state_of_play(leaver) == state_of_play(stayer)
  for tab in [stayer, leaver] {
    carry_on(tab)
    win_by_hand(tab, place.puzzle())
  }

  expect stayer.is_visible("Replay") and state_of_play(leaver) == state_of_play(stayer)
}

test "leaving a feud and coming back changes no break and no stars" (place: Place, steps: Steps) {
  set_time_limit(3m)
  expect_leaving_changes_nothing(place, steps)
}

test "every kind of move outlasts every kind of absence" {
  set_time_limit(3m)
  moves = [Move.scratch(60, 90), :undo_a_stroke, :turn(9), :press, :wipe, :hint, :hint]
  (place, absence) = each((Place.hedge, Absence.closed_page), (:cat, :reload), (:batch, :visit))
  expect_leaving_changes_nothing(place, moves.map(move => (move, absence)))
}
