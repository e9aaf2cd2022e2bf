// A position or a velocity. As in SVG, y points down, so a positive angle turns clockwise.
pub data Vector { x: F64 = 0.0, y: F64 = 0.0 }
pub Vector is vector

pub fn Vector.new(x: F64, y: F64) -> Vector { Vector { x, y } }

// The vector of length 1 that points at this angle.
pub fn Vector.toward(angle: F64) -> Vector { Vector(angle.cos(), angle.sin()) }

pub fn Vector.dot(self, other: Vector) -> F64 { @x * other.x + @y * other.y }
pub fn Vector.cross(self, other: Vector) -> F64 { @x * other.y - @y * other.x }
pub fn Vector.length(self) -> F64 { @dot(self).sqrt() }
pub fn Vector.angle(self) -> F64 { @y.atan2(@x) }
pub fn Vector.quarter_turn(self) -> Vector { Vector(-@y, @x) }

pub fn Vector.turned(self, angle: F64) -> Vector {
  self * angle.cos() + @quarter_turn() * angle.sin()
}

// The number that's `share` of the way from `from` to `to`.
pub fn blend(from: F64, to: F64, share: F64) -> F64 { from + (to - from) * share }

// The share of a gap to close in this many seconds, so that it shrinks alike at any frame rate.
pub fn easing(rate: F64, seconds: F64) -> F64 { 1.0 - (-rate * seconds).exp() }
