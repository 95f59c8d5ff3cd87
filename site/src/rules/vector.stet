import ./point { Point, pixel }

// A position or a motion in pixels, for sums that needn't be exact.
pub data Vector { x: F64 = 0.0, y: F64 = 0.0 }
pub Vector is vector

pub fn Vector.of(point: Point) -> Vector {
  Vector { x: F64(point.x), y: F64(point.y) } / F64(pixel)
}

pub fn Vector.rounded(self) -> Point { Point { x: tenths(@x), y: tenths(@y) } }

fn tenths(pixels: F64) -> Int {
  (pixels * F64(pixel)).round().to_int() else panic("a position is a finite number")
}

pub fn Vector.dot(self, other: Vector) -> F64 { @x * other.x + @y * other.y }
pub fn Vector.length(self) -> F64 { (@x * @x + @y * @y).sqrt() }

// A vector of zero has no direction, and stays zero.
pub fn Vector.direction(self) -> Vector {
  if @length() == 0.0 { self } else { self / @length() }
}

// The vector itself if it's no longer than `most`, and otherwise one that long in its direction.
pub fn Vector.at_most(self, most: F64) -> Vector {
  length = @length()
  if length <= most { self } else { self * (most / length) }
}
