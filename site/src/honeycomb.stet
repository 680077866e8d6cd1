// Divides a slab into grains. They're all the same hexagon, so that the sugar is equally strong
// everywhere. It isn't in every direction, as a crack has to zigzag, and so the seams are painted.
import ./slab { Bubble, Corner, Grain, Mosaic, Nut, Outline, Seam, max_radius }
import ./vector { Vector }

const seam_length = 2.2
const half_width = seam_length * 0.8660254

// A spot on the grid that holds every hexagon's center and corners. A hexagon is two steps wide
// and four steps tall.
data Spot { x: Int, y: Int }

// These go clockwise from the top.
const corner_steps = [(0, -2), (1, -1), (1, 1), (0, 2), (-1, 1), (-1, -1)]

fn Spot.point(self) -> Vector {
  Vector { x: F64(@x) * half_width, y: F64(@y) * seam_length / 2.0 }
}

fn Spot.corner(self, index: Int) -> Spot {
  (dx, dy) = corner_steps[index % 6]
  Spot { x: @x + dx, y: @y + dy }
}

// The hexagon beyond the side that begins at this corner.
fn Spot.neighbor(self, index: Int) -> Spot { @corner(index).corner(index + 1) }

pub fn mosaic(outline: Outline, nuts: [Nut], bubbles: [Bubble]) -> Mosaic {
  claim slab.has_nuts(result.grains, nuts) and slab.has_bubbles(result.seams, bubbles)

  (grains, grain_at) = lay_grains(outline, nuts)
  var corners = Corners {}
  trim_rim(outline, grain_at, edit corners)

  var seams = List<Seam>()
  for hexagon, right in grain_at {
    for side in 0..6 {
      // Each seam is met from both sides, and only the first grain adds it.
      left = grain_at.get(hexagon.neighbor(side)) else continue
      if left <= right { continue }

      (from, to) = corners.ends(hexagon, side)
      (start, end) = (corners.list[from].at, corners.list[to].at)
      middle = (start + end) / 2.0
      length = ((end - start).length() * 10.0).round().to_int_clamped(1, 999)
      is_in_bubble = bubbles.any(bubble => bubble.covers(middle))
      seams.push(Seam { from, to, middle, length, right, left, is_in_bubble })
    }
  }

  Mosaic { grains, corners: corners.list, seams }
}

// Moves the outermost corners onto the outline. Otherwise the rim would have dents, which would
// pull a crack aside for no reason that a player could see.
fn trim_rim(outline: Outline, grain_at: Map<Spot, Size>, edit corners: Corners) {
  for hexagon, _ in grain_at {
    for side in 0..6 {
      if grain_at.has(hexagon.neighbor(side)) { continue }
      from = corners.number(hexagon.corner(side))
      at = outline.point_at(corners.list[from].at.angle())
      corners.list[from] = Corner { at, is_on_rim: true }
    }
  }
}

// Returns the grains, and which one each hexagon is part of. A hexagon weighs a tenth of a gram.
fn lay_grains(outline: Outline, nuts: [Nut]) -> (List<Grain>, Map<Spot, Size>) {
  claim slab.has_nuts(result.0, nuts)

  var grains = nuts.map(nut => Grain { center: nut.center, weight: 0, nut: nut.kind })
  var grain_at = Map<Spot, Size>()
  for hexagon in hexagons_in(outline) {
    center = hexagon.point()

    // The margin keeps every seam off the nut itself.
    if nuts.find_where(nut => nut.covers(center, margin: seam_length)) is some(index) {
      grain_at[hexagon] = index
      grains[index].weight += 1
    } else {
      grain_at[hexagon] = grains.size
      grains.push(Grain { center, weight: 1 })
    }
  }

  (grains, grain_at)
}

fn hexagons_in(outline: Outline) -> List<Spot> {
  count = (max_radius / half_width).to_int_clamped(0, 999)
  var found = List<Spot>()
  for row in -count..=count {
    for x in -count..=count {
      hexagon = Spot { x, y: 3 * row }
      if (x + row) % 2 == 0 and outline.covers(hexagon.point()) { found.push(hexagon) }
    }
  }

  found
}

// Numbers the corners as they're met, since three hexagons share each one.
data Corners { list: List<Corner> = [], numbers: Map<Spot, Size> = Map() }

fn Corners.ends(edit self, hexagon: Spot, side: Int) -> (Size, Size) {
  (@number(hexagon.corner(side)), @number(hexagon.corner(side + 1)))
}

fn Corners.number(edit self, spot: Spot) -> Size {
  if @numbers.get(spot) is some(known) { return known }
  number = @list.size
  @numbers[spot] = number
  @list.push(Corner { at: spot.point() })
  number
}
