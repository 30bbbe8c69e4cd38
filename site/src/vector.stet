import ./floor { Spot, depth, half_width }

// A point or a velocity in the stall. x and y run as they do on the floor, and z is up.
pub data Vector { x: F64 = 0.0, y: F64 = 0.0, z: F64 = 0.0 }
pub Vector is vector

pub fn Vector.at(spot: Spot, z: F64 = 0.0) -> Vector {
  Vector { x: F64(spot.x), y: F64(spot.y), z }
}

pub fn Vector.nearest_spot(self) -> Spot {
  Spot {
    x: @x.round().to_int_clamped(-half_width, half_width),
    y: @y.round().to_int_clamped(0, depth),
  }
}

pub fn Vector.dot(self, other: Vector) -> F64 { @x * other.x + @y * other.y + @z * other.z }
pub fn Vector.length(self) -> F64 { @dot(self).sqrt() }
pub fn Vector.flat(self) -> Vector { Vector { x: @x, y: @y } }

// The same direction at another length. A vector of zero has no direction, and stays zero.
pub fn Vector.with_length(self, length: F64) -> Vector {
  if @length() == 0.0 { self } else { self * (length / @length()) }
}

pub fn Vector.limited_to(self, length: F64) -> Vector { @with_length(min(@length(), length)) }
