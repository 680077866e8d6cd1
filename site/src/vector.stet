import json { Json }

// A point or a direction, in millimeters, with y pointing down.
pub data Vector { x: F64 = 0.0, y: F64 = 0.0 }
pub Vector is vector
pub Vector is Json

// Angles are in radians, and go clockwise from the right.
pub fn Vector.polar(length: F64, angle: F64) -> Vector {
  Vector { x: length * angle.cos(), y: length * angle.sin() }
}

pub fn Vector.dot(self, other: Vector) -> F64 { @x * other.x + @y * other.y }
pub fn Vector.length(self) -> F64 { @dot(self).sqrt() }
pub fn Vector.angle(self) -> F64 { @y.atan2(@x) }

pub fn Vector.is_within(self, distance: F64, other: Vector) -> Bool {
  (dx, dy) = (@x - other.x, @y - other.y)
  dx * dx + dy * dy <= distance * distance
}

pub fn Vector.turned(self, angle: F64) -> Vector {
  (sin, cos) = (angle.sin(), angle.cos())
  Vector { x: @x * cos - @y * sin, y: @x * sin + @y * cos }
}

expect Vector { x: 3.0, y: 4.0 }.length() == 5.0
expect Vector { x: 1.0 }.turned(1.5708).is_within(0.001, Vector { y: 1.0 })
