// Where things are in the window, as a feud opens and as it goes on.
import test_tabs { BoundingBox, BrowserTab, css }
import ./looking { color }
import ./playing {
  board, drag, miss_at, note, open_feud, press_and_watch, show_the_angle, show_the_scratch,
}

with test_tabs

// The table is a canvas of its own, and no other test sees that its edge is under the pivot.
test "the slab is large, painted and centered on the table's edge, with Press in view" {
  tab = open_feud(12)
  for (width, height) in [(360, 740), (768, 1024), (900, 640), (1280, 620)] {
    tab.resize(width, height)
    expect not tab.overflows_horizontally(css("html"))
    (slab, room) = (tab.bounding_box(board()), tab.bounding_box(css(".kitchen")))
    expect slab.width > 290.0 and (slab.x + slab.width / 2.0 - room.width / 2.0).abs() < 1.0
    for part in [".on_table", ".overhang", ".note"] {
      expect not slab.overlaps(tab.bounding_box(css(part)))
    }

    button = tab.bounding_box("Press")
    expect button.y + button.height <= F64(height)
    expect color(tab, (0, -80)).a == 255
  }
}

// Some of these windows are too small to show everything. The page may then scroll, but only down.
test "in any window, the whole slab can be in view at once, and no gauge runs into a button" {
  set_time_limit(2m)
  tab = open_feud(3)
  var misfits = List<Text>()
  for width in [320, 360, 400, 568, 740, 860, 861, 932, 1920] {
    for height in [320, 360, 430, 568, 1080] {
      tab.resize(width, height)
      room = min(tab.bounding_box(css(".controls")).y, F64(height))
      if not (200.0 < tab.bounding_box(board()).height <= room) {
        misfits.push("slab at {width}×{height}")
      }

      if tab.overflows_horizontally(css(".gauge")) { misfits.push("gauge at {width}×{height}") }
      expect not tab.overflows_horizontally(css("html"))
    }
  }

  expect misfits == []
}

test "the ring stays put after a miss and after each hint" {
  (width, height) = each((1366, 768), (390, 800))
  tab = open_feud(8)
  tab.resize(width, height)
  opened = tab.bounding_box(board())
  press_and_watch(tab)
  tab.click("Try again")
  expect tab.bounding_box(board()) == opened
  show_the_angle(tab)
  expect tab.bounding_box(board()) == opened
  show_the_scratch(tab)
  expect tab.bounding_box(board()) == opened
}

// Plays a feud through every state that has its own words, and looks at each.
fn play_through(tab: BrowserTab, look: fn(Str)) {
  look("opened")
  press_and_watch(tab)
  look("missed")
  tab.click("Try again")
  look("mended")
  tab.click("Study")
  look("studied")
  tab.click("Done")
  show_the_angle(tab)
  look("shown the angle")
  show_the_scratch(tab)
  look("shown the scratch")
  press_and_watch(tab)
  look("won")
}

// These are common screens, and the least that each of the style sheet's layouts is given.
const windows = [
  (320, 568), (360, 640), (360, 740), (390, 800), (559, 800), (560, 240), (667, 375), (768, 1024),
  (844, 390), (860, 600), (861, 600), (1101, 600), (1366, 768), (1920, 1080),
]

// The first feud has the longest tip, and the others have the most wishes and the longest names.
test "in any one window, the slab keeps its place and size throughout a feud, and nothing covers it" {
  set_time_limit(3m)
  tab = open_feud(each(1, 8, 12, 13))
  tab.set_frame_rate(1)
  var opened = Map<(Int, Int), BoundingBox>(), misfits = List<Text>()
  play_through(tab, state => {
    for (width, height) in windows {
      tab.resize(width, height)
      slab = tab.bounding_box(board())
      if slab != opened.get_or_insert((width, height), slab) {
        misfits.push("{state}: moved at {width}×{height}")
      }

      if tab.bounding_boxes(css(".note, .neighbor")).any(part => part.overlaps(slab)) {
        misfits.push("{state}: covered at {width}×{height}")
      }
    }
  })

  expect misfits == []
}

fn holds(outer: BoundingBox, inner: BoundingBox) -> Bool {
  inner.x >= outer.x
    and inner.x + inner.width <= outer.x + outer.width + 0.1
    and inner.y >= outer.y
    and inner.y + inner.height <= outer.y + outer.height + 0.1
}

// What's wrong with the view, for a player who doesn't scroll.
fn faults_in_view(tab: BrowserTab, width: Int, height: Int) -> List<Text> {
  tab.resize(width, height)
  window = BoundingBox { x: 0.0, y: 0.0, width: F64(width), height: F64(height) }
  var faults = List<Text>(), placed = List<BoundingBox>()
  if not holds(window, tab.bounding_box(css(".game"))) { faults.push("the page scrolls") }

  // The canvas is 260 mm wide, and the middle of the ring's band is 220 mm across.
  if tab.bounding_box(board()).width < 260.0 { faults.push("the ring is small") }
  for part in [
    "#slab", ".note", ".neighbor li", ".portrait", ".mood", ".reading",
    ".gauge, .controls button, .study-bar p", ".masthead button",
  ] {
    for box in tab.bounding_boxes(css(part)) {
      if not holds(window, box) { faults.push("{part} is out of view") }
      if placed.any(other => other.overlaps(box)) { faults.push("{part} overlaps something") }
      placed.push(box)
    }
  }

  if tab.overflows_horizontally(css(".note, .neighbor, .neighbor li, .gauge, .controls button")) {
    faults.push("some words are cut off")
  }

  faults
}

test "a phone shows the ring, the wishes, the faces, the note and the controls at once" {
  (width, height) = each((844, 390), (360, 640))
  tab = open_feud(12)
  expect faults_in_view(tab, width, height) == []
  expect (tab.count(css(".neighbor li")), tab.count(css(".portrait"))) == (4, 2)
  press_and_watch(tab)
  tab.click("Try again")
  expect faults_in_view(tab, width, height) == []
  expect tab.texts(css(".neighbor small")).count(result => result.starts_with("Last try: ")) == 4
}

test "with each of Study's answers showing, everything is in view and the ring is where it was" {
  (width, height) = each((360, 640), (844, 390), (1366, 768))
  tab = open_feud(12)
  tab.resize(width, height)
  opened = tab.bounding_box(board())
  for degrees in [0, 5] { miss_at(tab, degrees) }
  tab.click("Study")
  for (point, answer) in [
    ((0, 110), "Press 2, at 5°."),
    ((-5, -21), "Nuts never break."),
    ((0, 44), "The crack went through here."),
    ((70, -10), "No crack can go through here."),
    ((2, -2), "Just as easy"),
    ((30, 35), "This way is harder"),
  ] {
    drag(tab, [point])
    expect note(tab).starts_with(answer)
    expect faults_in_view(tab, width, height) == [] and tab.bounding_box(board()) == opened
    expect tab.texts(css(".neighbor small, .study-bar button")).size == 8
  }
}

test "with Move on, every control is in view and the ring is where it was" {
  (width, height) = each((360, 640), (844, 390), (1366, 768))
  tab = open_feud(12)
  tab.resize(width, height)
  opened = tab.bounding_box(board())
  drag(tab, [(-25, 40), (-25, 61)])
  tab.click("Move")
  expect tab.attribute("Move", "aria-pressed") == some("true")
  expect faults_in_view(tab, width, height) == [] and tab.bounding_box(board()) == opened
}

const phones = [(844, 390), (360, 640), (932, 430), (390, 740)]

test "everything is in view on a phone throughout every feud" {
  set_time_limit(3m)
  tab = open_feud(each(1..=13))
  tab.set_frame_rate(1)
  play_through(tab, state => {
    for (width, height) in phones {
      expect (state, width, faults_in_view(tab, width, height)) == (state, width, [])
    }
  })
}
