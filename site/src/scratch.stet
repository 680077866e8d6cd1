// A scratch is a row of nicks. Each uses the same length of the allowance, even if it stands by
// itself.
import ./slab { Slab }
import ./vector { Vector }

// In millimeters.
pub const nick_length = 2

// A nick weakens the seams that are this close to it, which is as wide as the groove is drawn.
pub const groove_radius = 2.4

pub type Scratch { pub readonly allowance: Size, pub readonly nicks: List<Vector> = [] }
  claim @nicks.size * nick_length <= @allowance

pub fn Scratch.new(allowance: Size) -> Scratch {
  claim result.allowance == allowance and result.nicks.is_empty()

  Scratch { allowance }
}

pub fn Scratch.length(self) -> Int { @nicks.size * nick_length }
pub fn Scratch.length_left(self) -> Int { @allowance - @length() }
pub fn Scratch.is_used_up(self) -> Bool { @length_left() < nick_length }

pub fn Scratch.weakens(self, point: Vector) -> Bool {
  @nicks.any(nick => point.is_within(groove_radius, nick))
}

// Whether a pin can leave a nick here. One that was pushed aside is just a groove's radius from its
// nut, give or take a float's last digits.
fn can_be_nicked(slab: Slab, point: Vector) -> Bool {
  slab.outline.covers(point)
    and not slab.nuts.any(
      nut => nut.covers(point) or nut.covers(point, margin: groove_radius - 0.001)
    )
}

pub fn Scratch.lies_on(self, slab: Slab) -> Bool { @nicks.all(nick => can_be_nicked(slab, nick)) }

// Returns none unless a player could have made these nicks.
pub fn of_nicks(nicks: [Vector], allowance: Size, slab: Slab) -> Scratch? {
  if nicks.size * nick_length > allowance { return none }
  made = Scratch { allowance, nicks }
  if made.lies_on(slab) { made } else { none }
}

// Drags the pin straight toward a point. It skips over nuts and thin air, which cost nothing.
pub fn Scratch.drag(edit self, edit pin: Vector, toward: Vector, slab: Slab) {
  claim @allowance == old @allowance

  // It keeps what was scratched before, and only adds nicks on the sugar.
  claim @nicks.size >= old @nicks.size and identical(@nicks[..old @nicks.size], old @nicks[..])
  claim every nick in @nicks[old @nicks.size..] {
    slab.outline.covers(nick) and not any nut in slab.nuts { nut.covers(nick) }
  }

  claim if (old self).lies_on(slab) { @lies_on(slab) }

  // The pin keeps up with the hand for as long as there's any scratch left.
  claim @nicks.size * nick_length + nick_length > @allowance
    or not ((toward - pin).length() >= F64(nick_length))

  // A line may be a whole number of nicks long, and a float's last digits mustn't lose its last
  // one.
  step = F64(nick_length)
  while not @is_used_up() and (toward - pin).length() >= step - 0.000_001 {
    pin += (toward - pin) * (step / (toward - pin).length())
    nick = nick_for(pin, slab)
    if can_be_nicked(slab, nick) { @nicks.push(nick) }
  }
}

// The sugar right beside a nut is part of its grain, and has no seams to weaken. So a pin that
// passes that close is pushed aside, until its groove just touches the nut.
fn nick_for(pin: Vector, slab: Slab) -> Vector {
  beside = slab.nuts.first_where(nut => nut.covers(pin, margin: groove_radius)) else return pin
  if beside.covers(pin) { pin } else { beside.pushed_aside(pin, groove_radius) }
}

// The scratch that a player would make by dragging the pin through these points.
pub fn traced(points: [Vector], allowance: Size, slab: Slab) -> Scratch {
  claim result.allowance == allowance and result.lies_on(slab)

  var scratch = Scratch(allowance)
  var pin = points.first() else return scratch
  for point in points { scratch.drag(edit pin, point, slab) }
  scratch
}

// The same scratch, carried across the slab. It bends where it meets a nut or the rim.
pub fn Scratch.moved(self, shift: Vector, slab: Slab) -> Scratch {
  // Moving neither uses up any scratch nor gives any back.
  claim result.allowance == @allowance and result.nicks.size == @nicks.size

  // Each nick goes all the way, unless a pin couldn't leave one there.
  claim every index, nick in @nicks {
    if can_be_nicked(slab, nick + shift) { identical(result.nicks[index], nick + shift) }
  }

  claim if @lies_on(slab) { result.lies_on(slab) }

  Scratch { allowance: @allowance, nicks: @nicks.map(nick => moved_nick(nick, shift, slab)) }
}

fn moved_nick(nick: Vector, shift: Vector, slab: Slab) -> Vector {
  goal = nick + shift
  if can_be_nicked(slab, goal) { return goal }
  nearby = match slab.nuts.first_where(nut => nut.covers(goal, margin: groove_radius)) {
    some(nut) => nut.pushed_aside(goal, groove_radius)
    none => slab.outline.just_inside(goal.angle())
  }

  // There's sugar all around every nut, but no way is straight out from its very center.
  if can_be_nicked(slab, nearby) { nearby } else { nick }
}
