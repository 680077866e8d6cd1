// Works out where a slab cracks. That depends only on the slab, its scratch and the edge.
import ./detours
import ./edge { Edge, max_tenths }
import ./routes { Cost, Link, Network, Role }
import ./scratch { Scratch }
import ./slab { Corner, Seam, Slab }

// The slab only bends enough to crack within this many millimeters of the edge.
pub const reach = 42

table Material | toughness: Cost {
  sugar        | 10
  scratched    | 2
  bubble       | 1
}

fn material(seam: Seam, scratch: Scratch) -> Material {
  if seam.is_in_bubble { return :bubble }
  if scratch.weakens(seam.middle) { :scratched } else { :sugar }
}

// The strain is greatest right over the edge, so a seam that's 25 mm away costs twice as
// much.
fn resistance(seam: Seam, edge: Edge) -> Cost { 250 + edge.overhang(seam.middle).abs() }

// What a millimeter of plain sugar costs at the very edge.
pub const cost_per_mm = 25_000

fn seam_cost(seam: Seam, scratch: Scratch, edge: Edge) -> Cost {
  // A scratch or a bubble always makes a seam weaker than plain sugar, and nothing else does.
  spec plain = Material.sugar.toughness * seam.length * resistance(seam, edge)
  claim if seam.is_in_bubble or scratch.weakens(seam.middle) {
    result < plain
  } else {
    result == plain
  }

  material(seam, scratch).toughness * seam.length * resistance(seam, edge)
}

fn is_near(seam: Seam, edge: Edge) -> Bool { edge.overhang(seam.middle).abs() <= reach * 10 }

// Of two cracks that cost the same, the one that's further over the table where they first differ
// is taken. If they're level there, it's the one that's further down.
spec fn is_preferred(seam: Seam, other: Seam, edge: Edge) -> Bool {
  (mine, theirs) = (edge.overhang(seam.middle), edge.overhang(other.middle))
  mine < theirs or (mine == theirs and edge.along(seam.middle) >= edge.along(other.middle))
}

// The same order, as one number for the search.
fn rank(seam: Seam, edge: Edge) -> Int {
  edge.overhang(seam.middle) * (2 * max_tenths + 1) - edge.along(seam.middle)
}

// A crack starts on the rim above the pivot, and ends on the rim below it.
fn role(corner: Corner, edge: Edge) -> Role {
  if not corner.is_on_rim { return :between }
  if edge.along(corner.at) < 0 { :start } else { :goal }
}

// A step goes either way along the seam that's its tag, with that seam's cost and rank.
spec fn is_step(slab: Slab, scratch: Scratch, edge: Edge, step: Link) -> Bool {
  if step.tag >= slab.mosaic.seams.size { return false }
  seam = slab.mosaic.seams[step.tag]
  is_near(seam, edge)
    and step.cost == seam_cost(seam, scratch, edge)
    and step.rank == rank(seam, edge)
    and ((step.from, step.to) == (seam.from, seam.to)
      or (step.to, step.from) == (seam.from, seam.to))
}

// These steps make an unbroken path from rim to rim, which stays near the edge.
pub spec fn is_crossing(slab: Slab, scratch: Scratch, edge: Edge, steps: [Link]) -> Bool {
  steps.size > 0
    and (every step in steps { is_step(slab, scratch, edge, step) })
    and (every i in 1..steps.size { steps[i - 1].to == steps[i].from })
    and role(slab.mosaic.corners[steps[0].from], edge) == :start
    and role(slab.mosaic.corners[steps[steps.size - 1].to], edge) == :goal
}

pub spec fn is_cheapest(slab: Slab, scratch: Scratch, edge: Edge, steps: [Link]) -> Bool {
  is_crossing(slab, scratch, edge, steps) and every other: List<Link> {
    if is_crossing(slab, scratch, edge, other) {
      routes.total_cost(steps) <= routes.total_cost(other)
    }
  }
}

pub spec fn wins_ties(slab: Slab, scratch: Scratch, edge: Edge, steps: [Link]) -> Bool {
  seams = slab.mosaic.seams
  every other: List<Link> {
    every fork in 0..steps.size {
      if is_crossing(slab, scratch, edge, other) and routes.are_tied_until(steps, other, fork) {
        is_preferred(seams[steps[fork].tag], seams[other[fork].tag], edge)
      }
    }
  }
}

// Returns none only if there's no way across.
pub fn find(slab: Slab, scratch: Scratch, edge: Edge) -> List<Link>? {
  claim if result is some(steps) { is_cheapest(slab, scratch, edge, steps) }
  claim if result is some(steps) { wins_ties(slab, scratch, edge, steps) }
  claim if result is none {
    every other: List<Link> { not is_crossing(slab, scratch, edge, other) }
  }

  routes.cheapest(network(slab, scratch, edge))
}

// A crossing that takes this seam, and never visits a corner twice.
pub spec fn is_way_through(
  slab: Slab,
  scratch: Scratch,
  edge: Edge,
  seam: Size,
  steps: [Link],
) -> Bool {
  is_crossing(slab, scratch, edge, steps)
    and detours.visits_once(steps)
    and any step in steps { step.tag == seam }
}

pub spec fn is_cheapest_through(
  slab: Slab,
  scratch: Scratch,
  edge: Edge,
  seam: Size,
  steps: [Link],
) -> Bool {
  opaque

  is_way_through(slab, scratch, edge, seam, steps) and every other: List<Link> {
    if is_way_through(slab, scratch, edge, seam, other) {
      routes.total_cost(steps) <= routes.total_cost(other)
    }
  }
}

// Returns none only if no crack could take the seam.
pub fn find_through(slab: Slab, scratch: Scratch, edge: Edge, seam: Size) -> List<Link>? {
  claim if result is some(steps) { is_cheapest_through(slab, scratch, edge, seam, steps) }
  claim if result is none {
    every other: List<Link> { not is_way_through(slab, scratch, edge, seam, other) }
  }

  detours.cheapest(network(slab, scratch, edge), seam)
}

fn network(slab: Slab, scratch: Scratch, edge: Edge) -> Network {
  roles = slab.mosaic.corners.map(corner => role(corner, edge))
  Network { roles, links: possible_steps(slab, scratch, edge) }
}

fn possible_steps(slab: Slab, scratch: Scratch, edge: Edge) -> List<Link> {
  claim every step: Link { result.has(step) == is_step(slab, scratch, edge, step) }

  var steps = List<Link>()
  for tag, seam in slab.mosaic.seams {
    invariant every link: Link {
      steps.has(link) == (link.tag < tag and is_step(slab, scratch, edge, link))
    }

    if not is_near(seam, edge) { continue }
    step = Link {
      from: seam.from,
      to: seam.to,
      cost: seam_cost(seam, scratch, edge),
      rank: rank(seam, edge),
      tag,
    }

    steps.push(step)
    steps.push(Link { ..step, from: seam.to, to: seam.from })
  }

  // The search is quickest if it meets the steps nearest the goal first.
  steps.sort_by(step => -edge.along(slab.mosaic.corners[step.to].at))
  steps
}
