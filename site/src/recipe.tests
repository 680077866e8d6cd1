import ./samples { crowded_slab, half_ring }

fn busy_slab(seed: Int, shape: Shape) -> Slab {
  Recipe { seed, shape, peanuts: 6, almonds: 3, pistachios: 4, bubbles: 5, trails: 1 }.pour()
}

test "a recipe always pours the same slab, and another seed doesn't" {
  expect busy_slab(1, :egg) == busy_slab(1, :egg)
  expect busy_slab(1, :egg).nuts != busy_slab(2, :egg).nuts
}

test "a slab has what its recipe lists, and each nut is one grain" {
  slab = busy_slab(3, :round)
  expect NutKind.all.map(kind => slab.nuts.count(nut => nut.kind == kind)) == [6, 3, 4]
  expect slab.bubbles.size == 10
  expect slab.mosaic.grains.filter_map(grain => grain.nut) == slab.nuts.map(nut => nut.kind)
}

test "a slab is one piece with no holes, and no seam crosses a nut" {
  for shape in Shape.all {
    for seed in 0..4 {
      slab = busy_slab(seed, shape)
      mosaic = slab.mosaic
      rim = mosaic.corners.filter(corner => corner.is_on_rim)

      // This is Euler's formula for a map of one region.
      expect mosaic.corners.size + mosaic.grains.size == mosaic.seams.size + rim.size + 1
      for seam in mosaic.seams {
        if not (mosaic.corners[seam.from].is_on_rim or mosaic.corners[seam.to].is_on_rim) {
          continue
        }

        expect mosaic.grains[seam.left].nut is none and mosaic.grains[seam.right].nut is none
      }

      expect not mosaic.seams.any(seam => slab.nuts.any(nut => nut.covers(seam.middle)))
    }
  }
}

fn has_nut_on_rim(slab: Slab) -> Bool {
  (grains, corners) = (slab.mosaic.grains, slab.mosaic.corners)
  slab.mosaic.seams.any(seam => {
    (corners[seam.from].is_on_rim or corners[seam.to].is_on_rim)
      and (grains[seam.left].nut is not none or grains[seam.right].nut is not none)
  })
}

test "a crack can pass between a nut and a slanting rim" {
  expect not has_nut_on_rim(crowded_slab(5536, :tray))
}

// A nut's own grain takes in the hexagons within 2.2 mm of it, and the next are 3.8 mm further.
test "any nut has a ring of plain sugar all around it" (seed: u16) {
  set_time_limit(2m)
  for shape in Shape.all {
    slab = crowded_slab(seed, shape)
    expect not has_nut_on_rim(slab)
    for nut in slab.nuts {
      for point in half_ring(nut, 6.5, 0.0) + half_ring(nut, 6.5, tau / 2.0) {
        expect slab.outline.covers(point) and not slab.nuts.any(other => other.covers(point))
      }
    }
  }
}

test "every bubble weakens some seams" {
  slab = busy_slab(5, :pear)
  for bubble in slab.bubbles {
    inside =
      slab.mosaic.seams.filter(seam => (seam.middle - bubble.center).length() < bubble.radius)
    expect inside.size >= 4 and inside.all(seam => seam.is_in_bubble)
  }
}

test "a slab weighs what its area says" {
  slab = busy_slab(8, :tray)
  var area = 0.0
  for degree in 0..360 {
    radius = slab.outline.radius_at(F64(degree) * tau / 360.0)
    expect 55.0 < radius <= max_radius
    area += radius * radius * tau / 720.0
  }

  // A hexagon with sides of 2.2 mm covers 12.575 square millimeters.
  weight = slab.mosaic.grains.sum(grain => grain.weight)
  expect (F64(weight) - area / 12.575).abs() < 15.0
}
