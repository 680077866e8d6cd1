// These follow a player's own scratch through a press, and compare the canvas with the break.
import test_tabs { TestColor, wait }
import ./borders
import ./edge { Side }
import ./lane
import ./looking { Picture, nut_of, open_picture, scratch_from, seen, spots_on }
import ./pieces { Break }
import ./playing { drag }
import ./samples { at }
import ./slab { Slab }
import ./vector { Vector }

with test_tabs

// The angle and the stroke are lopsided, so that a crack that's turned or flipped is far off.
const feud = 3
const turn = 13
const stroke: List<(Int, Int)> = [(0, -75), (26, -50), (26, -10), (-4, 20)]

fn pressed() -> (Picture, Slab, Break) {
  (made, picture) = (lane.open(feud).puzzle, open_picture(feud, turn))
  drag(picture.tab, stroke)
  picture.tab.set_frame_rate(20)
  picture.tab.click("Press")
  broken = pieces.snap(made.slab, scratch_from([stroke], made, turn), turn) else panic("it snaps")
  (picture, made.slab, broken)
}

fn cracked_seams(slab: Slab, broken: Break) -> List<Vector> {
  broken.crack.map(step => slab.mosaic.seams[step.tag].middle)
}

// The painted line may be 1.4 mm from a seam. Nothing else on this slab is nearly as dark.
fn looks_cracked(picture: Picture, point: Vector) -> Bool {
  offsets = [0.0, 0.6, -0.6, 1.2, -1.2]
  offsets.any(x => offsets.any(y => picture.color(point + at(x, y)).r < 100))
}

test "the running crack goes down the seams that break, through a slab that's still turned" {
  set_time_limit(2m)
  (picture, slab, broken) = pressed()
  seams = cracked_seams(slab, broken).map(middle => seen(middle, turn))
  expect seams.any(point => point.x > 24.0)

  // It runs from 0.3 s to 0.8 s.
  wait(550ms)
  expect seams.filter(point => -90.0 < point.y < -50.0).all(point => looks_cracked(picture, point))
  expect not seams
    .filter(point => 40.0 < point.y < 60.0)
    .any(point => looks_cracked(picture, point))

  wait(220ms)
  for point in seams.filter(point => -90.0 < point.y < 55.0) {
    expect looks_cracked(picture, point)
  }

  for nut in slab.nuts {
    expect nut_of(picture.color(seen(nut.center, turn))) == some(nut.kind)
  }
}

// A plate and its shadows are gray or blue.
fn is_brittle(color: TestColor) -> Bool { color.a == 255 and color.r > color.b + 20 }

test "each plate has the grains and nuts that its scale weighs, and none of the other's" {
  set_time_limit(2m)
  (picture, slab, broken) = pressed()
  picture.tab.set_frame_rate(2)
  wait(4s)

  seams = cracked_seams(slab, broken)
  for (side, way) in [(Side.on_table, -1.0), (Side.overhang, 1.0)] {
    middle = borders.middle(borders.border(slab, broken, side))
    var own = 0, others = 0
    for number, grain in slab.mosaic.grains {
      // A piece's broken side shows below it, and it's outlined in white.
      if number % 3 != 0 or not slab.outline.covers(grain.center, margin: 3.0) { continue }
      if seams.any(seam => grain.center.is_within(4.0, seam)) { continue }
      point = on_plate(grain.center - middle, way)
      if not point.is_within(58.0, at(64.0 * way, -26.0)) { continue }

      is_own = broken.pieces.on(side).grains.has(number)
      expect is_brittle(picture.color(point)) == is_own
      if is_own { own += 1 } else { others += 1 }
    }

    expect own > 200 and others > 100
    for number, nut in slab.nuts {
      if not broken.pieces.on(side).grains.has(number) { continue }
      for spot in spots_on(nut)[..3] {
        expect nut_of(picture.color(on_plate(spot - middle, way))) == some(nut.kind)
      }
    }
  }
}

// A piece is shrunk, tipped a little outward, and set with its middle on the plate's.
fn on_plate(from_middle: Vector, way: F64) -> Vector {
  at(64.0 * way, -26.0) + seen(from_middle, turn).turned(0.03 * way) * 0.58
}
