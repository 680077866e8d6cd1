// A scratch is a row of nicks. Each uses the same length of the allowance, even if it stands by
// itself.
import json { Json }
import ./slab { Slab, max_radius }
import ./vector { Vector }

// In millimeters.
pub const nick_length = 2

// A nick weakens the seams that are this close to it, which is as wide as the groove is drawn.
pub const groove_radius = 2.4

// The rim pushes no nick back by more than this.
const most_push = 5.0

// Where a nick was drawn, and how far it has been carried since, over all its moves.
pub data Origin { drawn: Vector, carried: Vector = Vector {} }
pub Origin is Json

pub type Scratch {
  pub readonly allowance: Size,
  // Where the nicks lie now.
  pub readonly nicks: List<Vector> = [],
  // One for each nick that there was at the last move. Any later nicks lie where they were drawn.
  pub readonly origins: List<Origin> = [],
}
  claim @nicks.size * nick_length <= @allowance and @origins.size <= @nicks.size

pub fn Scratch.new(allowance: Size) -> Scratch {
  claim result.allowance == allowance and result.nicks.is_empty()

  Scratch { allowance }
}

pub fn Scratch.length(self) -> Int { @nicks.size * nick_length }
pub fn Scratch.length_left(self) -> Int { @allowance - @length() }
pub fn Scratch.is_used_up(self) -> Bool { @length_left() < nick_length }

pub fn Scratch.weakens(self, point: Vector) -> Bool {
  @nicks.any(nick => point.is_within(groove_radius, nick))
}

// Whether a pin can leave a nick here. One that was pushed aside is just a groove's radius from its
// nut, give or take a float's last digits.
fn can_be_nicked(slab: Slab, point: Vector) -> Bool {
  slab.outline.covers(point)
    and not slab.nuts.any(
      nut => nut.covers(point) or nut.covers(point, margin: groove_radius - 0.001)
    )
}

// Every nick is on the sugar, and each that has been moved is just where its origin puts it.
pub fn Scratch.lies_on(self, slab: Slab) -> Bool {
  @nicks.all(nick => can_be_nicked(slab, nick))
    and @origins.all(origin => can_be_nicked(slab, origin.drawn) and origin.is_allowed(slab))
    and @origins.map(origin => origin.laid(slab)) == @nicks[..@origins.size]
}

// Returns none unless a player could have made these nicks.
pub fn of_nicks(nicks: [Vector], allowance: Size, slab: Slab, origins: [Origin] = []) -> Scratch? {
  if nicks.size * nick_length > allowance or origins.size > nicks.size { return none }
  made = Scratch { allowance, nicks, origins }
  if made.lies_on(slab) { made } else { none }
}

// Drags the pin straight toward a point. It skips over nuts and thin air, which cost nothing.
pub fn Scratch.drag(edit self, edit pin: Vector, toward: Vector, slab: Slab) {
  claim @allowance == old @allowance

  // It keeps what was scratched before, and only adds nicks on the sugar.
  claim @nicks.size >= old @nicks.size and identical(@nicks[..old @nicks.size], old @nicks[..])
  claim every nick in @nicks[old @nicks.size..] {
    slab.outline.covers(nick) and not any nut in slab.nuts { nut.covers(nick) }
  }

  claim if (old self).lies_on(slab) { @lies_on(slab) }

  // The pin keeps up with the hand for as long as there's any scratch left.
  claim @nicks.size * nick_length + nick_length > @allowance
    or not ((toward - pin).length() >= F64(nick_length))

  // A line may be a whole number of nicks long, and a float's last digits mustn't lose its last
  // one.
  step = F64(nick_length)
  while not @is_used_up() and (toward - pin).length() >= step - 0.000_001 {
    pin += (toward - pin) * (step / (toward - pin).length())
    nick = nick_for(pin, slab)
    if can_be_nicked(slab, nick) { @nicks.push(nick) }
  }
}

// The sugar right beside a nut is part of its grain, and has no seams to weaken. So a pin that
// passes that close is pushed aside, until its groove just touches the nut.
fn nick_for(pin: Vector, slab: Slab) -> Vector {
  beside = slab.nuts.first_where(nut => nut.covers(pin, margin: groove_radius)) else return pin
  if beside.covers(pin) { pin } else { beside.pushed_aside(pin, groove_radius) }
}

// The scratch that a player would make by dragging the pin through these points.
pub fn traced(points: [Vector], allowance: Size, slab: Slab) -> Scratch {
  claim result.allowance == allowance and result.lies_on(slab)

  var scratch = Scratch(allowance)
  var pin = points.first() else return scratch
  for point in points { scratch.drag(edit pin, point, slab) }
  scratch
}

// The same scratch, carried this far, or else as many whole millimeters as the rim allows.
pub fn Scratch.moved(self, distance: Vector, slab: Slab) -> Scratch {
  // Moving neither uses up any scratch nor gives any back.
  claim result.allowance == @allowance and result.nicks.size == @nicks.size
  claim if @lies_on(slab) { result.lies_on(slab) }

  // No move changes the shape that it was drawn in.
  claim every index in 0..@nicks.size {
    identical(result.origin(index).drawn, @origin(index).drawn)
  }

  // Every nick is carried equally far.
  spec allowed = @reach(distance, slab)
  claim if allowed == Vector {} {
    identical(result, self)
  } else {
    result.origins.size == @nicks.size and every index, origin in result.origins {
      identical(origin.carried, @origin(index).carried + allowed)
    }
  }

  // A nick lands just where that takes it, unless a pin couldn't leave one there. The rim pushes
  // none back by more than 5 mm.
  claim if allowed != Vector {} {
    every index, origin in result.origins {
      (nick, goal) = (result.nicks[index], origin.goal())
      (if can_be_nicked(slab, goal) { identical(nick, goal) })
        and (slab.outline.covers(goal) or nick.is_within(5.0, goal))
    }
  }

  gone = @reach(distance, slab)
  if gone == Vector {} { return self }
  origins = @carried(gone)
  prove every origin in origins { origin.is_allowed(slab) }
  prove if @lies_on(slab) {
    every origin in origins { can_be_nicked(slab, origin.drawn) }
  }

  Scratch { allowance: @allowance, nicks: origins.map(origin => origin.laid(slab)), origins }
}

fn Scratch.reach(self, distance: Vector, slab: Slab) -> Vector {
  claim if @can_go(distance, slab) { identical(result, distance) }
  claim result == Vector {} or @can_go(result, slab)

  if @can_go(distance, slab) { return distance }

  // No nick can go further than across the whole slab.
  longest = min(distance.length(), 2.0 * (max_radius + most_push))
  for whole in reverse 1..=longest.to_int_clamped() {
    part = distance * (F64(whole) / distance.length())
    if @can_go(part, slab) { return part }
  }

  Vector {}
}

fn Scratch.can_go(self, distance: Vector, slab: Slab) -> Bool {
  @carried(distance).all(origin => origin.is_allowed(slab))
}

fn Scratch.carried(self, distance: Vector) -> List<Origin> {
  List.filled_by(@nicks.size, index => {
    origin = @origin(index)
    Origin { ..origin, carried: origin.carried + distance }
  })
}

fn Scratch.origin(self, index: Size) -> Origin {
  if index < @origins.size { @origins[index] } else { Origin { drawn: @nicks[index] } }
}

// Where the nick would lie if there were no nuts and no rim. Two ways to the same place may add up
// to different last digits, so the distance is rounded to a ten-thousandth of a millimeter.
fn Origin.goal(self) -> Vector {
  @drawn + Vector { x: (@carried.x * 1e4).round(), y: (@carried.y * 1e4).round() } / 1e4
}

fn Origin.is_allowed(self, slab: Slab) -> Bool {
  slab.outline.covers(@goal()) or @laid(slab).is_within(most_push, @goal())
}

// Where the nick does lie, once a nut or the rim has pushed it aside.
fn Origin.laid(self, slab: Slab) -> Vector {
  goal = @goal()
  if can_be_nicked(slab, goal) { return goal }
  nearby = match slab.nuts.first_where(nut => nut.covers(goal, margin: groove_radius)) {
    some(nut) => nut.pushed_aside(goal, groove_radius)
    none => slab.outline.just_inside(goal.angle())
  }

  // There's sugar all around every nut, but no way is straight out from its very center.
  if can_be_nicked(slab, nearby) { nearby } else { @drawn }
}
