import json { Json }
import math { pi, tau }

// A place or a direction on the ground, in meters east and north.
pub data Vector { x: F64 = 0.0, y: F64 = 0.0 }
pub Vector is vector
pub Vector is Json

// A heading is in radians, and grows as one turns left.
pub fn toward(heading: F64) -> Vector { Vector { x: heading.cos(), y: heading.sin() } }

pub fn Vector.length(self) -> F64 { @dot(self).sqrt() }
pub fn Vector.heading(self) -> F64 { @y.atan2(@x) }
pub fn Vector.dot(self, other: Vector) -> F64 { @x * other.x + @y * other.y }
pub fn Vector.turned_left(self) -> Vector { Vector { x: -@y, y: @x } }

// The shortest turn from one heading to another, which is positive if it's to the left.
pub fn turn_between(from: F64, to: F64) -> F64 { (to - from + pi).floor_mod(tau) - pi }

expect turn_between(0.1, tau - 0.1).is_near(-0.2, 1e-9)
expect toward(0.0).turned_left() == Vector { x: 0.0, y: 1.0 }
