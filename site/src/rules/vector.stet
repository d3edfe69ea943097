// A place, a velocity or a force. Lengths are in meters: x is east, y is south, and z is the height
// above the sea.
pub data Vector { x: F64 = 0.0, y: F64 = 0.0, z: F64 = 0.0 }
pub Vector is vector

// A level vector. Its angle is in radians, clockwise from east.
pub fn polar(angle: F64, length: F64) -> Vector {
  Vector { x: angle.cos() * length, y: angle.sin() * length }
}

pub fn up(height: F64) -> Vector { Vector { z: height } }

pub fn Vector.dot(self, other: Vector) -> F64 { @x * other.x + @y * other.y + @z * other.z }
pub fn Vector.length(self) -> F64 { @dot(self).sqrt() }
pub fn Vector.angle(self) -> F64 { @y.atan2(@x) }
pub fn Vector.level(self) -> Vector { Vector { x: @x, y: @y } }

// The distance over the water, whatever the two heights are.
pub fn Vector.distance_to(self, other: Vector) -> F64 {
  east = other.x - @x
  south = other.y - @y
  (east * east + south * south).sqrt()
}

// A vector of no length has no direction, and gives zero.
pub fn Vector.direction(self) -> Vector {
  length = @length()
  if length > 0.0 { self / length } else { Vector {} }
}

pub fn Vector.at_most(self, length: F64) -> Vector {
  if @length() > length { @direction() * length } else { self }
}
