import test_tabs { css, open_tab }
import ./looking { color }
import ./playing { board, open_feud }

with test_tabs

test "the buttons and the slider turn the slab, all the way around" {
  tab = open_tab("/")
  tab.click("Turn left")
  expect tab.texts(css("#angle")) == ["355°"]
  tab.click("Turn right")
  tab.click("Turn right")
  expect tab.texts(css("#angle")) == ["5°"]
  tab.type("Angle", "115")
  expect tab.texts(css("#angle")) == ["115°"]
}

test "muting is remembered" {
  tab = open_tab("/")
  expect tab.attribute("Mute", "aria-pressed") == some("false")
  tab.click("Mute")
  tab.reload()
  expect tab.attribute("Mute", "aria-pressed") == some("true")
}

test "everything fits a phone, a tablet and a small laptop, with the slab over the table's edge" {
  tab = open_feud(12)
  for (width, height) in [(360, 740), (768, 1024), (900, 640), (1280, 620)] {
    tab.resize(width, height)
    expect not tab.overflows_horizontally(css("html"))
    (slab, room) = (tab.bounding_box(board()), tab.bounding_box(css(".kitchen")))
    expect slab.width > 290.0 and (slab.x + slab.width / 2.0 - room.width / 2.0).abs() < 1.0
    for part in [".on_table", ".overhang", ".note"] {
      expect not slab.overlaps(tab.bounding_box(css(part)))
    }

    button = tab.bounding_box("Press")
    expect button.y + button.height <= F64(height)
    expect color(tab, (0, -80)).a == 255
  }
}

test "on a phone that's held sideways, the whole slab fits above the controls" {
  tab = open_feud(3)
  tab.resize(740, 360)
  expect tab.bounding_box(board()).height <= tab.bounding_box(css(".controls")).y
}

test "in any window, the whole slab can be in view at once, and no gauge runs into a button" {
  set_time_limit(2m)
  tab = open_feud(3)
  var misfits = List<Text>()
  for width in [320, 360, 400, 568, 740, 860, 861, 932, 1920] {
    for height in [320, 360, 430, 568, 1080] {
      tab.resize(width, height)
      room = min(tab.bounding_box(css(".controls")).y, F64(height))
      if not (200.0 < tab.bounding_box(board()).height <= room) {
        misfits.push("slab at {width}×{height}")
      }

      if tab.overflows_horizontally(css(".gauge")) { misfits.push("gauge at {width}×{height}") }
      expect not tab.overflows_horizontally(css("html"))
    }
  }

  expect misfits == []
}

test "clicking and typing at random breaks nothing" {
  set_time_limit(3m)
  tab = open_feud(2)
  tab.set_frame_rate(2)
  tab.run_random_steps(60)
}

test "with reduced motion, a press goes straight to the result" {
  tab = open_feud(2)
  tab.set_reduced_motion(true)
  tab.click("Press")
  expect tab.is_visible("Try again")
}
