import test_tabs
import ./figures { read_figures }
import ./looking { Picture, nut_of, open_picture }
import ./playing { press_and_watch, take_both_hints, text }
import ./samples { at }

with test_tabs

// The weight on a scale, and then each of its tallies, named for the nut that's painted beside it.
fn read_scale(picture: Picture, middle: F64, tally_count: Int) -> Text {
  var parts: List<Text> = [read_figures(picture, at(middle - 30.0, 43.0), 60, 17)]
  for index in 0..tally_count {
    x = middle + 30.0 * F64(index) - 15.0 * F64(tally_count - 1)
    kind = nut_of(picture.color(at(x - 5.0, 71.0))) else panic("a tally has a nut beside it")
    parts.push("{read_figures(picture, at(x + 1.0, 66.0), 12, 14)} {kind.name}")
  }

  parts.join(", ")
}

test "each scale shows its own piece's weight, and how many it has of each kind of nut" {
  set_time_limit(4m)
  picture = open_picture(12, 0)
  take_both_hints(picture.tab)
  press_and_watch(picture.tab)
  expect text(picture.tab, ".reading")
    == "Got 124.1 g with 4 peanuts, 4 almonds | Got 108.7 g with 4 peanuts, 5 pistachios"
  expect read_scale(picture, -64.0, 3) == "124.1g, 4 peanut, 4 almond, 0 pistachio"
  expect read_scale(picture, 64.0, 3) == "108.7g, 4 peanut, 0 almond, 5 pistachio"
}

test "the scales are right after a miss too, and only tally the kinds that the slab had" {
  set_time_limit(4m)
  picture = open_picture(9, 0)
  press_and_watch(picture.tab)
  expect text(picture.tab, ".reading")
    == "Got 63.5 g with 2 peanuts, 1 pistachio | Got 87.3 g with 2 peanuts, 2 pistachios"
  expect read_scale(picture, -64.0, 2) == "63.5g, 2 peanut, 1 pistachio"
  expect read_scale(picture, 64.0, 2) == "87.3g, 2 peanut, 2 pistachio"
}
