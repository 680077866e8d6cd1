// Works out where a slab cracks. That depends only on the slab, its scratch and the edge.
import ./edge { Edge }
import ./routes { Cost, Link, Network, Role }
import ./scratch { Scratch }
import ./slab { Corner, Seam, Slab }

// The slab only bends enough to crack within this many millimeters of the edge.
pub const reach = 42

table Material | toughness: Cost {
  sugar        | 10
  scratched    | 2
  bubble       | 1
}

fn material(seam: Seam, scratch: Scratch) -> Material {
  if seam.is_in_bubble { return :bubble }
  if scratch.weakens(seam.middle) { :scratched } else { :sugar }
}

// The strain is greatest right over the edge, so a seam that's 25 mm away costs twice as
// much.
fn resistance(seam: Seam, edge: Edge) -> Cost { 250 + edge.overhang(seam.middle).abs() }

fn seam_cost(seam: Seam, scratch: Scratch, edge: Edge) -> Cost {
  // A scratch or a bubble always makes a seam weaker than plain sugar, and nothing else does.
  spec plain = Material.sugar.toughness * seam.length * resistance(seam, edge)
  claim if seam.is_in_bubble or scratch.weakens(seam.middle) {
    result < plain
  } else {
    result == plain
  }

  material(seam, scratch).toughness * seam.length * resistance(seam, edge)
}

fn is_near(seam: Seam, edge: Edge) -> Bool { edge.overhang(seam.middle).abs() <= reach * 10 }

// A crack starts on the rim above the pivot, and ends on the rim below it.
fn role(corner: Corner, edge: Edge) -> Role {
  if not corner.is_on_rim { return :between }
  if edge.along(corner.at) < 0 { :start } else { :goal }
}

// A step goes either way along the seam that's its tag, at that seam's cost.
spec fn is_step(slab: Slab, scratch: Scratch, edge: Edge, step: Link) -> Bool {
  if step.tag >= slab.mosaic.seams.size { return false }
  seam = slab.mosaic.seams[step.tag]
  is_near(seam, edge)
    and step.cost == seam_cost(seam, scratch, edge)
    and ((step.from, step.to) == (seam.from, seam.to)
      or (step.to, step.from) == (seam.from, seam.to))
}

// These steps make an unbroken path from rim to rim, which stays near the edge.
pub spec fn is_crossing(slab: Slab, scratch: Scratch, edge: Edge, steps: [Link]) -> Bool {
  steps.size > 0
    and (every step in steps { is_step(slab, scratch, edge, step) })
    and (every i in 1..steps.size { steps[i - 1].to == steps[i].from })
    and role(slab.mosaic.corners[steps[0].from], edge) == :start
    and role(slab.mosaic.corners[steps[steps.size - 1].to], edge) == :goal
}

pub spec fn is_cheapest(slab: Slab, scratch: Scratch, edge: Edge, steps: [Link]) -> Bool {
  is_crossing(slab, scratch, edge, steps) and every other: List<Link> {
    if is_crossing(slab, scratch, edge, other) {
      routes.total_cost(steps) <= routes.total_cost(other)
    }
  }
}

// Returns none only if there's no way across.
pub fn find(slab: Slab, scratch: Scratch, edge: Edge) -> List<Link>? {
  claim if result is some(steps) { is_cheapest(slab, scratch, edge, steps) }
  claim if result is none {
    every other: List<Link> { not is_crossing(slab, scratch, edge, other) }
  }

  roles = slab.mosaic.corners.map(corner => role(corner, edge))
  routes.cheapest(Network { roles, links: possible_steps(slab, scratch, edge) })
}

fn possible_steps(slab: Slab, scratch: Scratch, edge: Edge) -> List<Link> {
  claim every step: Link { result.has(step) == is_step(slab, scratch, edge, step) }

  var steps = List<Link>()
  for tag, seam in slab.mosaic.seams {
    invariant every step: Link {
      steps.has(step) == (step.tag < tag and is_step(slab, scratch, edge, step))
    }

    if not is_near(seam, edge) { continue }
    cost = seam_cost(seam, scratch, edge)
    steps.push(Link { from: seam.from, to: seam.to, cost, tag })
    steps.push(Link { from: seam.to, to: seam.from, cost, tag })
  }

  // The search is quickest if it meets the steps nearest the goal first.
  steps.sort_by(step => -edge.along(slab.mosaic.corners[step.to].at))
  steps
}
