// What's saved once a full store has room again.
import json
import random
import test_tabs { BrowserTab }
import ./playing {
  gauges, house, make_the_long_scratch, open_feud, press_and_watch, stars_at, take_both_hints, text,
}
import ./progress { Progress }

with test_tabs

fn win_the_hedge(tab: BrowserTab) {
  tab.type("Angle", "90")
  press_and_watch(tab)
}

test "the first move after there's room saves the stars and the open feud" {
  tab = open_feud(1)
  tab.set_storage_full(true)
  win_the_hedge(tab)
  tab.click("Next feud")
  tab.set_storage_full(false)
  make_the_long_scratch(tab)
  expect not tab.is_visible("Dismiss")
  tab.reload()
  expect text(tab, ".note h2") == "The Bagpipes" and gauges(tab) == "60 mm | 0°"
  expect stars_at(tab, 1) == 3
}

test "that move saves Mute too" {
  tab = open_feud(1)
  tab.set_storage_full(true)
  tab.click("Mute")
  tab.set_storage_full(false)
  tab.press("d")
  tab.reload()
  expect tab.attribute("Mute", "aria-pressed") == some("true")
}

test "while there's no room, a move doesn't bring back a warning that was dismissed" {
  tab = open_feud(1)
  tab.set_storage_full(true)
  win_the_hedge(tab)
  for step in ["Dismiss", "Next feud", "Turn right"] { tab.click(step) }
  expect not tab.is_visible("Dismiss") and gauges(tab) == "100 mm | 5°"
}

fn saved_progress(tab: BrowserTab) -> Progress {
  json.decode<Progress>(tab.stored(:local, "progress") else return Progress {})
}

// `won` has the feuds that the player has settled, and `is_choice_refused` says that the store was
// full when they chose the one that's open.
data Player { tab: BrowserTab, feud: Int, won: List<Int> = [], is_choice_refused: Bool = false }

fn Player.open(edit self, feud: Int, is_full: Bool) {
  @tab.click(house(feud))
  @feud = feud
  @is_choice_refused = is_full
}

test "in two tabs, with a store that fills and empties, no star is left behind or lost" {
  set_time_limit(3m)
  var rng = random.new(each(0..4)), is_full = false, saved = Progress {}
  var players = [1, 2].map(feud => Player { tab: open_feud(feud), feud })
  for player in players { player.tab.set_frame_rate(1) }

  // Each feud is only played once, so nobody else can save its star.
  for next_feud in 3..=10 {
    is_full = rng.chance(0.5)
    for player in players { player.tab.set_storage_full(is_full) }
    edit player = players[rng.below(2)]
    is_win = rng.chance(0.6)
    if is_win {
      take_both_hints(player.tab)
      press_and_watch(player.tab)
      player.won.push(player.feud)
      player.open(next_feud, is_full)
    } else {
      player.tab.press("d")
    }

    now = saved_progress(player.tab)
    expect every feud, stars in saved.best { now.stars(feud) >= stars }
    expect player.won.all(feud => stars_at(player.tab, feud) == 1)
    if not is_full {
      expect player.won.all(feud => now.stars(feud) == 1)
      expect if is_win or player.is_choice_refused { now.current == player.feud }
      player.is_choice_refused = false
    }

    saved = now
  }
}
