// Positions are whole numbers of tenths of a pixel, with y pointing down. Whole numbers make "do
// these lines cross?" a question with an exact answer.
import json { Json }
import ./exact { Fraction, between, squared_distance }

pub const pixel = 10

// A position, or a step from one position to another.
pub data Point { x: Int, y: Int }
pub Point is Json

pub fn Point.plus(self, step: Point) -> Point { Point { x: @x + step.x, y: @y + step.y } }
pub fn Point.minus(self, other: Point) -> Point { Point { x: @x - other.x, y: @y - other.y } }
pub fn Point.dot(self, other: Point) -> Int { @x * other.x + @y * other.y }

// This is positive if `other` points clockwise of this step, as seen on the screen.
pub fn Point.cross(self, other: Point) -> Int { @x * other.y - @y * other.x }

pub fn Point.distance_squared(self, other: Point) -> Int {
  claim result == squared_distance(self, other)

  step = @minus(other)
  step.dot(step)
}

// The distance, rounded down.
pub fn Point.distance(self, other: Point) -> Int {
  claim result >= (@x - other.x).abs() and result >= (@y - other.y).abs()
  claim result * result <= squared_distance(self, other) < (result + 1) * (result + 1)

  @distance_squared(other).isqrt()
}

// The nearest point to the one that's `part / whole` of the way to `goal`.
pub fn Point.toward(self, goal: Point, part: Int, whole: Int) -> Point {
  require 0 <= part <= whole, whole > 0
  claim min(@x, goal.x) <= result.x <= max(@x, goal.x)
  claim min(@y, goal.y) <= result.y <= max(@y, goal.y)
  claim between(self, goal, Fraction { part, whole }).rounds_to(result)

  // Most places on a segment that are closest to something are its ends, which need no division.
  if part == 0 { return self }
  if part == whole { return goal }
  Point { x: @x + share(goal.x - @x, part, whole), y: @y + share(goal.y - @y, part, whole) }
}

// A half rounds up, which `Segment.passes_through` relies on.
fn share(amount: Int, part: Int, whole: Int) -> Int {
  require 0 <= part <= whole, whole > 0
  claim min(0, amount) <= result <= max(0, amount)
  claim -whole < 2 * (result * whole - amount * part) <= whole

  (2 * amount * part + whole).floor_div(2 * whole)
}
