// A scratch is a row of nicks. Each uses the same length of the allowance, even if it stands by
// itself, so lifting the pin never saves any.
import ./slab { Slab }
import ./vector { Vector }

// In millimeters.
pub const nick_length = 2

// A nick weakens the seams that are this close to it, which is as wide as the groove is drawn.
pub const groove_radius = 2.4

// The nicks that one touch of the pin made share a stroke number.
pub data Nick { at: Vector, stroke: Int }

pub type Scratch { pub readonly allowance: Size, pub readonly nicks: List<Nick> = [] }
  claim @nicks.size * nick_length <= @allowance

pub fn Scratch.new(allowance: Size) -> Scratch {
  claim result.allowance == allowance and result.nicks.is_empty()

  Scratch { allowance }
}

pub fn Scratch.length(self) -> Int { @nicks.size * nick_length }
pub fn Scratch.length_left(self) -> Int { @allowance - @length() }
pub fn Scratch.is_used_up(self) -> Bool { @length_left() < nick_length }

pub fn Scratch.weakens(self, point: Vector) -> Bool {
  @nicks.any(nick => point.is_within(groove_radius, nick.at))
}

// Takes back the latest stroke.
pub fn Scratch.undo(edit self) {
  claim @allowance == old @allowance

  stroke = @nicks.last()?.stroke else return
  @nicks.retain(nick => nick.stroke != stroke)
}

// The point of a pin that's being dragged over a slab.
pub data Pin { at: Vector, stroke: Int }

// Putting the pin down leaves no mark until it's dragged.
pub fn Scratch.put_pin(self, at: Vector) -> Pin {
  Pin { at, stroke: (@nicks.last()?.stroke else 0) + 1 }
}

// Drags the pin straight toward a point. It skips over nuts and thin air, which cost nothing.
pub fn Scratch.drag(edit self, edit pin: Pin, toward: Vector, slab: Slab) {
  claim @allowance == old @allowance

  step = F64(nick_length)
  while not @is_used_up() and (toward - pin.at).length() >= step {
    pin.at += (toward - pin.at) * (step / (toward - pin.at).length())
    is_on_sugar = slab.outline.covers(pin.at) and not slab.nuts.any(nut => nut.covers(pin.at))
    if is_on_sugar { @nicks.push(Nick { at: pin.at, stroke: pin.stroke }) }
  }
}

// The scratch that a player would make by dragging the pin through these points.
pub fn traced(points: [Vector], allowance: Size, slab: Slab) -> Scratch {
  claim result.allowance == allowance

  var scratch = Scratch(allowance)
  var pin = scratch.put_pin(points.first() else return scratch)
  for point in points { scratch.drag(edit pin, point, slab) }
  scratch
}
