// Geometry with no rounding, for claims to be written in. None of it runs, and the code shares none
// of it.
import ./point { Point }

part proofs/exact

// How far along a line something is, from 0 to 1.
pub spec data Fraction { part: Int, whole: Int } where 0 <= part <= whole and whole > 0

// The position (x / scale, y / scale), which needn't be a whole number of tenths.
pub spec data Place { x: Int, y: Int, scale: Int } where scale > 0

pub spec fn exactly(point: Point) -> Place { Place { x: point.x, y: point.y, scale: 1 } }

pub spec fn between(from: Point, to: Point, along: Fraction) -> Place {
  Place {
    x: from.x * along.whole + (to.x - from.x) * along.part,
    y: from.y * along.whole + (to.y - from.y) * along.part,
    scale: along.whole,
  }
}

// Whether the step (x, y) is no longer than `reach`.
pub spec fn is_short(x: Int, y: Int, reach: Int) -> Bool {
  opaque

  reach >= 0 and x * x + y * y <= reach * reach
}

pub spec fn Place.is_within(self, other: Place, reach: Int) -> Bool {
  opaque

  is_short(
    @x * other.scale - other.x * @scale,
    @y * other.scale - other.y * @scale,
    reach * @scale * other.scale,
  )
}

// A half rounds up.
pub spec fn Place.rounds_to(self, point: Point) -> Bool {
  -@scale < 2 * (point.x * @scale - @x) <= @scale
    and -@scale < 2 * (point.y * @scale - @y) <= @scale
}

pub spec fn squared_distance(a: Point, b: Point) -> Int {
  (a.x - b.x) * (a.x - b.x) + (a.y - b.y) * (a.y - b.y)
}

// Whether the distance between two points, rounded down, is at most `reach`.
pub spec fn measures_within(a: Point, b: Point, reach: Int) -> Bool {
  reach >= 0 and squared_distance(a, b) < (reach + 1) * (reach + 1)
}
