// A scratch is a row of nicks. Each uses the same length of the allowance, even if it stands by
// itself.
import json { Json }
import ./slab { Nut, Slab, max_radius }
import ./vector { Vector }

// In millimeters.
pub const nick_length = 2

// A nick weakens the seams that are this close to it, which is as wide as the groove is drawn.
pub const groove_radius = 2.4

// The rim pushes no nick back by more than this.
const most_push = 5.0

// Where a nick was drawn, and how far it has been carried since, over all its moves.
pub data Origin { drawn: Vector, carried: Vector = Vector {} }
pub Origin is Json

pub type Scratch {
  pub readonly allowance: Size,
  // Where the nicks lie now.
  pub readonly nicks: List<Vector> = [],
  // One for each nick that there was at the last move. Any later nicks lie where they were drawn.
  pub readonly origins: List<Origin> = [],
}
  claim @nicks.size * nick_length <= @allowance and @origins.size <= @nicks.size

pub fn Scratch.new(allowance: Size) -> Scratch {
  claim result.allowance == allowance and result.nicks.is_empty()

  Scratch { allowance }
}

pub fn Scratch.length(self) -> Int { @nicks.size * nick_length }
pub fn Scratch.length_left(self) -> Int { @allowance - @length() }
pub fn Scratch.is_used_up(self) -> Bool { @length_left() < nick_length }

pub fn Scratch.weakens(self, point: Vector) -> Bool {
  @nicks.any(nick => point.is_within(groove_radius, nick))
}

// Every nick is on the sugar, and each that has been moved is just where its origin puts it.
pub fn Scratch.lies_on(self, slab: Slab) -> Bool {
  @nicks.all(nick => can_be_nicked(slab, nick))
    and @origins.all(origin => can_be_nicked(slab, origin.drawn) and origin.is_allowed(slab))
    and @origins.map(origin => origin.laid(slab)) == @nicks[..@origins.size]
}

// Returns none unless a player could have made these nicks.
pub fn of_nicks(nicks: [Vector], allowance: Size, slab: Slab, origins: [Origin] = []) -> Scratch? {
  if nicks.size * nick_length > allowance or origins.size > nicks.size { return none }
  made = Scratch { allowance, nicks, origins }
  if made.lies_on(slab) { made } else { none }
}

// Drags the pin straight toward a point. It skips over nuts and thin air, which cost nothing.
pub fn Scratch.drag(edit self, edit pin: Vector, toward: Vector, slab: Slab) {
  claim @allowance == old @allowance

  // It keeps what was scratched before, and only adds nicks on the sugar.
  claim @nicks.size >= old @nicks.size and identical(@nicks[..old @nicks.size], old @nicks[..])
  claim every nick in @nicks[old @nicks.size..] {
    slab.outline.covers(nick) and not any nut in slab.nuts { nut.covers(nick) }
  }

  claim if (old self).lies_on(slab) { @lies_on(slab) }

  // The pin keeps up with the hand for as long as there's any scratch left.
  claim @nicks.size * nick_length + nick_length > @allowance
    or not ((toward - pin).length() >= F64(nick_length))

  // A line may be a whole number of nicks long, and a float's last digits mustn't lose its last
  // one.
  step = F64(nick_length)
  while not @is_used_up() and (toward - pin).length() >= step - 0.000_001 {
    pin += (toward - pin) * (step / (toward - pin).length())
    if nick_drawn_at(pin, slab) is some(nick) { @nicks.push(nick) }
  }
}

// The scratch that a player would make by dragging the pin through these points.
pub fn traced(points: [Vector], allowance: Size, slab: Slab) -> Scratch {
  claim result.allowance == allowance and result.lies_on(slab)

  var scratch = Scratch(allowance)
  var pin = points.first() else return scratch
  for point in points { scratch.drag(edit pin, point, slab) }
  scratch
}

// The same scratch, carried this far, or else as many whole millimeters as the rim allows.
pub fn Scratch.moved(self, distance: Vector, slab: Slab) -> Scratch {
  // Moving neither uses up any scratch nor gives any back.
  claim result.allowance == @allowance and result.nicks.size == @nicks.size
  claim if @lies_on(slab) { result.lies_on(slab) }

  // No move changes the shape that it was drawn in.
  claim every index in 0..@nicks.size {
    identical(result.origin(index).drawn, @origin(index).drawn)
  }

  // Every nick is carried equally far.
  spec allowed = @allowed_part(distance, slab)
  claim if allowed == Vector {} {
    identical(result, self)
  } else {
    result.origins.size == @nicks.size and every index, origin in result.origins {
      identical(origin.carried, @origin(index).carried + allowed)
    }
  }

  // A nick lands just where that takes it, unless a pin couldn't leave one there. The rim pushes
  // none back by more than 5 mm.
  claim if allowed != Vector {} {
    every index, origin in result.origins {
      (nick, goal) = (result.nicks[index], origin.goal())
      (if can_be_nicked(slab, goal) { identical(nick, goal) })
        and (slab.outline.covers(goal) or nick.is_within(5.0, goal))
    }
  }

  @carried_by(@allowed_part(distance, slab), slab)
}

fn Scratch.carried_by(self, distance: Vector, slab: Slab) -> Scratch {
  proved require distance == Vector {} or @can_go(distance, slab)
  claim if @lies_on(slab) { result.lies_on(slab) }

  if distance == Vector {} { return self }
  origins = @origins_after(distance)
  prove every origin in origins { origin.is_allowed(slab) }
  prove if @lies_on(slab) {
    every origin in origins { can_be_nicked(slab, origin.drawn) }
  }

  Scratch { allowance: @allowance, nicks: origins.map(origin => origin.laid(slab)), origins }
}

// As much of this distance as the rim lets the scratch go.
fn Scratch.allowed_part(self, distance: Vector, slab: Slab) -> Vector {
  claim if @can_go(distance, slab) { identical(result, distance) }
  claim result == Vector {} or @can_go(result, slab)

  if @can_go(distance, slab) { return distance }

  // No nick can go further than across the whole slab.
  longest = min(distance.length(), 2.0 * (max_radius + most_push))
  for whole in reverse 1..=longest.to_int_clamped() {
    part = distance * (F64(whole) / distance.length())
    if @can_go(part, slab) { return part }
  }

  Vector {}
}

fn Scratch.can_go(self, distance: Vector, slab: Slab) -> Bool {
  @origins_after(distance).all(origin => origin.is_allowed(slab))
}

// Each nick's origin, once it has been carried this much further.
fn Scratch.origins_after(self, distance: Vector) -> List<Origin> {
  List.filled_by(@nicks.size, index => {
    origin = @origin(index)
    Origin { ..origin, carried: origin.carried + distance }
  })
}

fn Scratch.origin(self, index: Size) -> Origin {
  if index < @origins.size { @origins[index] } else { Origin { drawn: @nicks[index] } }
}

// Where the nick would lie if there were no nuts and no rim. Two ways to the same place may add up
// to different last digits, so the distance is rounded to a ten-thousandth of a millimeter.
fn Origin.goal(self) -> Vector {
  @drawn + Vector { x: (@carried.x * 1e4).round(), y: (@carried.y * 1e4).round() } / 1e4
}

fn Origin.is_allowed(self, slab: Slab) -> Bool {
  slab.outline.covers(@goal()) or @laid(slab).is_within(most_push, @goal())
}

// A nick is always on the sugar, whether it's drawn or carried, and both kinds are pushed clear of
// a nut that they pass. They differ on the nut itself and off the slab. There a pin leaves none.
fn nick_drawn_at(pin: Vector, slab: Slab) -> Vector? {
  if slab.nuts.any(nut => nut.covers(pin)) { return none }
  nick = pushed_clear_of_nut(slab, pin) else pin
  if can_be_nicked(slab, nick) { nick } else { none }
}

// But a carried nick can't be lost, so it's pushed off the nut, or back to the rim.
fn Origin.laid(self, slab: Slab) -> Vector {
  goal = @goal()
  if can_be_nicked(slab, goal) { return goal }
  nick = pushed_clear_of_nut(slab, goal) else slab.outline.just_inside(goal.angle())

  // There's sugar all around every nut, but no way is straight out from its very center.
  if can_be_nicked(slab, nick) { nick } else { @drawn }
}

// The sugar right beside a nut is part of its grain, and has no seams to weaken. So a nick that
// close goes straight out, until its groove just touches the nut. It's none if no nut is so close.
fn pushed_clear_of_nut(slab: Slab, point: Vector) -> Vector? {
  nut = try slab.nuts.first_where(nut => nut.covers(point, margin: groove_radius))
  nut.pushed_aside(point, groove_radius)
}

// Whether a point is on the sugar. Any point on a nut is also too near it, but the prover can't
// tell that from the floats, and `drag` claims to leave no nick on a nut.
fn can_be_nicked(slab: Slab, point: Vector) -> Bool {
  slab.outline.covers(point)
    and not slab.nuts.any(nut => nut.covers(point) or is_too_near(nut, point))
}

// A nick that was pushed clear is just a groove's radius away, give or take a float's last digits.
fn is_too_near(nut: Nut, point: Vector) -> Bool { nut.covers(point, margin: groove_radius - 0.001) }
