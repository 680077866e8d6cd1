import test_tabs { BrowserTab, css, open_tab, wait }
import ./looking { looks_scratched }
import ./playing {
  board, drag, forget_tries, house, move_to, note, open_feud, press_and_watch, show_the_angle,
  show_the_scratch, take_both_hints, text,
}

with test_tabs

fn house_label(tab: BrowserTab, number: Int) -> Text {
  tab.attribute(house(number), "aria-label") else ""
}

test "settling a feud earns stars, which last, and leads to the next one" {
  tab = open_feud(1)
  tab.type("Angle", "115")
  tab.click("Press")
  wait(1s)
  expect house_label(tab, 1) == "No. 1, The Hedge"
  wait(3s)
  expect note(tab) == "3 stars, for 1 press." and tab.count(css(".note .earned")) == 3
  expect house_label(tab, 1) == "No. 1, The Hedge, 3 stars"

  tab.double_click("Next feud")
  expect text(tab, ".note h2") == "The Bagpipes" and text(tab, "#angle") == "0°"
  expect not tab.is_disabled("Angle")
  tab.reload()
  expect text(tab, ".note h2") == "The Bagpipes" and tab.count(css(".street .earned")) == 3
}

test "a win is kept even if the player leaves before it's shown, and a worse replay doesn't undo it" {
  tab = open_feud(1)
  tab.type("Angle", "115")
  tab.click("Press")
  tab.click(house(3))
  wait(1s)
  expect house_label(tab, 1) == "No. 1, The Hedge, 3 stars"
    and text(tab, ".mood") == "Scowling | Scowling"

  tab.click(house(1))
  take_both_hints(tab)
  expect note(tab) == "The answer is at 115°, with no scratch at all."
  press_and_watch(tab)
  expect note(tab) == "1 star, for 1 press and both hints."
  expect house_label(tab, 1) == "No. 1, The Hedge, 3 stars"
  tab.click("Replay")
  expect text(tab, "#angle") == "0°" and text(tab, ".mood") == "Scowling | Scowling"
}

test "a hint is only given if it's confirmed, and Undo brings back the player's own scratch" {
  tab = open_feud(2)
  drag(tab, [(10, -70), (10, -49)])
  tab.click("Hint")
  tab.click("Cancel")
  expect text(tab, "#angle") == "0°"

  // The answer's stroke is 95 mm long, which makes 47 nicks.
  take_both_hints(tab)
  expect text(tab, "#angle") == "155°" and text(tab, "#scratch-left") == "6 mm"
  tab.click("Undo")
  expect text(tab, "#scratch-left") == "80 mm"
}

test "the note says who is still unhappy" {
  tab = open_feud(3)
  tab.type("Angle", "335")
  press_and_watch(tab)
  expect note(tab) == "Colonel Dunmore is delighted, but Ms. Castellano isn’t satisfied yet."
}

test "the note follows a miss, Try again and each hint" {
  tab = open_feud(2)
  tip = note(tab)
  press_and_watch(tab)
  expect note(tab)
    == "Neither of them is satisfied yet. Luckily, brittle can be melted back together."
  tab.click("Try again")
  expect note(tab) == "The red line is your last crack. {tip}" and tip == lane.open(2).story.tip
  show_the_angle(tab)
  expect note(tab) == "The answer is at 155°. Does it need a scratch, and where?"
  show_the_scratch(tab)
  expect note(tab) == "The answer is the scratch from the hint, at 155°."
}

test "another feud starts with a clean slab, and picking the same one changes nothing" {
  tab = open_feud(2)
  drag(tab, [(10, -70), (10, -49)])
  tab.click(house(2))
  expect text(tab, "#scratch-left") == "80 mm"
  tab.click(house(3))
  expect text(tab, "#scratch-left") == "130 mm" and tab.is_disabled("Undo")
  expect not looks_scratched(tab, (10, -60))
}

test "from any feud, the street leads where it says, and a turn stays with its own feud" {
  set_time_limit(3m)
  tab = open_feud(1)
  for current in [2, 13, 14] {
    for (best, button, title) in [
      ("[]", house(2), "The Bagpipes"),
      ("[]", house(13), "Fresh Batch No. 1"),
      ("[[13,1]]", house(13), "Fresh Batch No. 2"),
      ("[[13,1],[14,3]]", house(13), "Fresh Batch No. 3"),
    ] {
      tab.store(:local, "progress", "\{\"current\":{current},\"best\":{best}}")
      forget_tries(tab)
      tab.reload()
      was_there = text(tab, ".note h2") == title
      tab.click("Turn right")
      tab.click(button)
      expect text(tab, ".note h2") == title
      expect text(tab, "#angle") == (if was_there { "5°" } else { "0°" })
    }
  }
}

test "saved progress is read back, unless it makes no sense" {
  tab = open_feud(2)
  for (saved, title, stars) in [
    (`{"current":5,"best":[[1,2]]}`, "The Rooster", 2),
    (`{"current":-4,"best":[[1,2]]}`, "The Hedge", 0),
    (`{"current":5,"best":[[1,9]]}`, "The Hedge", 0),
  ] {
    tab.store(:local, "progress", saved)
    tab.reload()
    expect text(tab, ".note h2") == title and tab.count(css(".earned")) == stars
  }
}

test "two tabs that win at once both keep their stars" {
  (first, second) = (open_feud(1), open_feud(2))
  first.type("Angle", "115")
  take_both_hints(second)
  first.click("Press")
  press_and_watch(second)
  expect text(first, ".note p") == "3 stars, for 1 press."
  for tab in [first, second] { expect tab.count(css(".street .earned")) == 4 }
}

test "a hint can be taken straight after a miss, and the miss still counts" {
  tab = open_feud(1)
  press_and_watch(tab)
  show_the_angle(tab)
  press_and_watch(tab)
  expect note(tab) == "2 stars, for 2 presses and one hint."
}
