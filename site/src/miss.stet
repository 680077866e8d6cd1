// One of a try's misses, broken again so that it can be studied.
import ./crack
import ./detours { cost_of }
import ./edge { Edge }
import ./pieces { Break }
import ./puzzle { Setup, Puzzle }
import ./routes { Link, total_cost }
import ./scratch { groove_radius, nick_length }
import ./slab { Slab }
import ./tries { Try }
import ./vector { Vector }

pub type Miss {
  pub readonly puzzle: Frozen<Puzzle>,
  // Its place among the try's misses, and the number of the press that made it.
  pub readonly index: Size,
  pub readonly press: Int,
  pub readonly pressed: Setup,
  pub readonly broken: Break,
}
  claim pieces.snap(@puzzle.slab, @pressed.scratch, @pressed.turn) == some(@broken)

// Returns none if the try has no such miss.
pub fn recall(played: Try, index: Int) -> Miss? {
  claim (result is none) == not (0 <= index < played.misses.size)
  claim if result is some(found) {
    identical((found.puzzle, found.pressed), (played.puzzle, played.misses[index]))
  }

  pressed = try played.misses.get(index)
  broken = pieces.snap(played.puzzle.slab, pressed.scratch, pressed.turn)
    else panic("it broke when it was pressed")
  press = played.presses - (played.misses.size - 1 - index)
  Miss { puzzle: played.puzzle, index, press, pressed, broken }
}

// A nick is used if it reaches a seam of the crack.
fn Miss.used_length(self) -> Int {
  middles = @broken.crack.map(step => @puzzle.slab.mosaic.seams[step.tag].middle)
  nick_length * @pressed.scratch.nicks.count(
    nick => middles.any(middle => middle.is_within(groove_radius, nick))
  )
}

pub fn Miss.summary(self) -> Text {
  heading = "Press {@press}, at {@pressed.turn * edge.degrees_per_notch}°."
  length = @pressed.scratch.length()
  if length == 0 {
    heading
  } else {
    "{heading} The crack used {@used_length()} of your {length} mm."
  }
}

// Why the crack did or didn't go through a spot. Another way is harder by so many millimeters of
// plain sugar, which is 0 for a tie.
pub type Reason =
  | off_slab
  | nut
  | taken
  | impossible
  | other_way(steps: List<Link>, harder_by: Size)

// The spot is in the slab's own terms.
pub fn Miss.reason_at(self, spot: Vector) -> Reason {
  if not @puzzle.slab.outline.covers(spot) { return :off_slab }
  if @puzzle.slab.nuts.any(nut => nut.covers(spot)) { return :nut }
  @reason_for(nearest_seam(@puzzle.slab, spot))
}

// Of seams that are equally near, it's the first.
fn nearest_seam(slab: Slab, spot: Vector) -> Size {
  var nearest: Size = 0, least = (slab.mosaic.seams[0].middle - spot).length()
  for number, seam in slab.mosaic.seams {
    distance = (seam.middle - spot).length()
    if distance < least {
      nearest = number
      least = distance
    }
  }

  nearest
}

fn Miss.reason_for(self, seam: Size) -> Reason {
  spec slab = @puzzle.slab
  spec groove = @pressed.scratch
  spec turn = @pressed.turn
  claim (result is :taken) == any step in @broken.crack { step.tag == seam }
  claim result is not :off_slab and result is not :nut
  claim if result is :impossible {
    every other: List<Link> {
      not crack.is_way_through(slab, groove, Edge(turn), seam, other)
    }
  }

  // The way is a real crack through the seam, and no other is cheaper, by the press's own costs.
  claim if result is :other_way(steps, _) {
    crack.is_cheapest_through(slab, groove, Edge(turn), seam, steps)
  }

  // The difference is rounded up, so a way is only called just as easy if it is.
  claim if result is :other_way(steps, harder_by) {
    extra = total_cost(steps) - total_cost(@broken.crack)
    extra >= 0 and (harder_by - 1) * 25_000 < extra <= harder_by * 25_000
  }

  if @broken.crack.any(step => step.tag == seam) { return :taken }
  steps = crack.find_through(@puzzle.slab, @pressed.scratch, Edge(@pressed.turn), seam)
    else return :impossible
  harder_by = (cost_of(steps) - cost_of(@broken.crack)).ceil_div(crack.cost_per_mm)
  :other_way(steps, harder_by)
}

pub fn Miss.explain(self, reason: Reason) -> Text {
  match reason {
    :off_slab => @summary()
    :nut => "Nuts never break."
    :taken => "The crack went through here."
    :impossible => "No crack can go through here."
    :other_way(_, 0) => "Just as easy, but ties go toward the table."
    :other_way(_, harder_by) => "This way is harder, by {harder_by} mm of sugar."
  }
}
