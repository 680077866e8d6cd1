// Parts a slab along its crack, and weighs and counts what's in each piece.
import ./crack
import ./edge { Edge, Turn }
import ./routes { Link }
import ./scratch { Scratch }
import ./share { Both, Share }
import ./slab { Grain, Mosaic, NutKind, Seam, Slab, Weight, nuts_count_the_same }

// A piece has the numbers of its grains, and what they add up to.
pub data Piece { grains: List<Size> = [], share: Share = Share {} }

pub data Break { crack: List<Link>, pieces: Both<Piece> }

pub fn Break.shares(self) -> Both<Share> {
  Both { on_table: @pieces.on_table.share, overhang: @pieces.overhang.share }
}

// Returns none only if there's no way for a crack to cross the slab.
pub fn snap(slab: Slab, scratch: Scratch, turn: Turn) -> Break? {
  claim terminates
  claim if result is some(broken) { crack.is_cheapest(slab, scratch, Edge(turn), broken.crack) }
  claim if result is some(broken) { crack.wins_ties(slab, scratch, Edge(turn), broken.crack) }
  claim if result is some(broken) { is_shared_out(slab.mosaic.grains, broken.pieces) }
  claim if result is some(broken) { tallies_painted_nuts(slab, broken.pieces) }
  claim if result is some(broken) { parts_only_at_crack(slab.mosaic, broken) }
  claim if result is none {
    every steps: List<Link> { not crack.is_crossing(slab, scratch, Edge(turn), steps) }
  }

  edge = Edge(turn)
  steps = try crack.find(slab, scratch, edge)
  is_held = held_grains(slab.mosaic, steps, innermost_grain(slab.mosaic, edge))
  pieces = gather(slab.mosaic.grains, is_held)
  prove every kind: NutKind {
    pieces.on_table.share.count(kind) + pieces.overhang.share.count(kind)
      == slab.nuts.count(nut => nut.kind == kind)
  } by {
    nuts_count_the_same(slab.mosaic.grains, slab.nuts, kind)
  }

  Break { crack: steps, pieces }
}

// Every grain, and so every nut, is in exactly one piece. Each piece is weighed and counted
// correctly, and together they have the whole slab's weight and nuts.
spec fn is_shared_out(grains: [Grain], pieces: Both<Piece>) -> Bool {
  (first, second) = (pieces.on_table, pieces.overhang)
  (every grain: Size {
    first.grains.count_of(grain) + second.grains.count_of(grain)
      == (if grain < grains.size { 1 } else { 0 })
  })
    and is_added_up(grains, first)
    and is_added_up(grains, second)
    and first.share.weight + second.share.weight == grains.sum(grain => grain.weight)
    and every kind: NutKind {
      first.share.count(kind) + second.share.count(kind)
        == grains.count(grain => grain.nut == some(kind))
    }
}

spec fn is_added_up(grains: [Grain], piece: Piece) -> Bool {
  piece.share.weight == piece.grains.sum(number => grains[number].weight) and every kind: NutKind {
    piece.share.count(kind) == piece.grains.count(number => grains[number].nut == some(kind))
  }
}

// The two tallies of each kind of nut add up to what the player could see in the slab.
spec fn tallies_painted_nuts(slab: Slab, pieces: Both<Piece>) -> Bool {
  every kind: NutKind {
    pieces.on_table.share.count(kind) + pieces.overhang.share.count(kind)
      == slab.nuts.count(nut => nut.kind == kind)
  }
}

// Two grains stay together unless the crack runs between them.
spec fn parts_only_at_crack(mosaic: Mosaic, broken: Break) -> Bool {
  every tag, seam in mosaic.seams {
    broken.crack.any(step => step.tag == tag)
      or broken.pieces.on_table.grains.has(seam.left)
        == broken.pieces.on_table.grains.has(seam.right)
  }
}

// The grain that's furthest over the table is where the slab is held down.
fn innermost_grain(mosaic: Mosaic, edge: Edge) -> Size {
  var innermost: Size = 0
  for index, grain in mosaic.grains {
    if edge.overhang(grain.center) < edge.overhang(mosaic.grains[innermost].center) {
      innermost = index
    }
  }

  innermost
}

// What's still joined to the anchor stays on the table, and the rest comes away.
fn held_grains(mosaic: Mosaic, steps: [Link], anchor: Size) -> List<Bool> {
  claim result.size == mosaic.grains.size
  claim every tag, seam in mosaic.seams {
    steps.any(step => step.tag == tag) or result[seam.left] == result[seam.right]
  }

  var is_cracked = List.filled(mosaic.seams.size, false)
  for index, step in steps {
    invariant every tag in 0..is_cracked.size {
      is_cracked[tag] == steps[..index].any(done => done.tag == tag)
    }

    is_cracked[step.tag] = true
  }

  var is_held = List.filled(mosaic.grains.size, false)
  is_held[anchor] = true
  while spread_hold(mosaic, is_cracked, edit is_held) {
    decreases is_held.count_of(false)
  }

  is_held
}

spec fn is_spread(seams: [Seam], is_cracked: [Bool], is_held: [Bool]) -> Bool {
  every tag, seam in seams { is_cracked[tag] or is_held[seam.left] == is_held[seam.right] }
}

// Spreads the hold across each seam that's whole, and returns whether it reached any new grain.
fn spread_hold(mosaic: Mosaic, is_cracked: [Bool], edit is_held: [Bool]) -> Bool {
  proved require is_cracked.size == mosaic.seams.size and is_held.size == mosaic.grains.size
  claim result or is_spread(mosaic.seams, is_cracked, is_held)
  claim if result { is_held.count_of(false) < (old is_held).count_of(false) }

  var has_spread = false
  for tag, seam in mosaic.seams {
    invariant is_held.count_of(false) + Int(has_spread) <= (old is_held).count_of(false)

    if is_cracked[tag] or is_held[seam.left] == is_held[seam.right] { continue }
    is_held[seam.left] = true
    is_held[seam.right] = true
    has_spread = true
  }

  has_spread
}

fn gather(grains: [Grain], is_held: [Bool]) -> Both<Piece> {
  claim is_shared_out(grains, result)
  claim every number in 0..grains.size { result.on_table.grains.has(number) == is_held[number] }

  var on_table = Piece {}, overhang = Piece {}
  for number, grain in grains {
    if is_held[number] { on_table.add(number, grain) } else { overhang.add(number, grain) }
  }

  Both { on_table, overhang }
}

fn Piece.add(edit self, number: Size, grain: Grain) {
  @grains.push(number)
  @share.add(grain)
}

// What lies on each side of the edge itself, before any crack has wandered from it.
pub fn straight_cut(slab: Slab, turn: Turn) -> Both<Weight> {
  (grains, edge) = (slab.mosaic.grains, Edge(turn))
  total = grains.sum(grain => grain.weight)

  // A grain that's right on the edge tips neither way, and so it's shared.
  tilt = grains.sum(grain => grain.weight * edge.overhang(grain.center).clamp(-1, 1))
  overhang = (total + tilt) / 2
  Both { on_table: total - overhang, overhang }
}
