// A short, straight stretch of ink, and how two of them lie.
import ./bounds { Bounds }
import ./exact { Fraction, Place, between, exactly, measures_within }
import ./point { Point }

part proofs/segment

// The ink is everything within `radius` of the center line. A dot has both ends in one place.
pub data Segment { from: Point, to: Point, radius: u16 } where is_modest(from) and is_modest(to)

// This is far beyond the sheet, and near enough that the sums below can't overflow.
pub fn is_modest(point: Point) -> Bool {
  -50_000 <= point.x <= 50_000 and -50_000 <= point.y <= 50_000
}

pub fn Segment.step(self) -> Point { @to.minus(@from) }
pub fn Segment.bounds(self) -> Bounds { Bounds.between(@from, @to) }

pub spec fn Segment.at(self, along: Fraction) -> Place { between(@from, @to, along) }

// Whether any place on the center line is within `reach` of `place`.
pub spec fn Segment.comes_near(self, place: Place, reach: Int) -> Bool {
  opaque

  any along: Fraction { place.is_within(@at(along), reach) }
}

// Whether any two places, one on each center line, are within `reach` of each other.
pub spec fn Segment.comes_within(self, other: Segment, reach: Int) -> Bool {
  opaque

  any here: Fraction {
    any there: Fraction { @at(here).is_within(other.at(there), reach) }
  }
}

// Whether any place on the center line rounds to `point`.
pub spec fn Segment.rounds_to(self, point: Point) -> Bool {
  opaque

  any along: Fraction { @at(along).rounds_to(point) }
}

// Whether each has an end on either side of the other.
pub spec fn Segment.crosses(self, other: Segment) -> Bool {
  opaque

  are_opposite(@offside(other.from), @offside(other.to))
    and are_opposite(other.offside(@from), other.offside(@to))
}

// Whether the center lines cross, or an end of one is on the other.
pub spec fn Segment.meets(self, other: Segment) -> Bool {
  @crosses(other)
    or other.rounds_to(@from)
    or other.rounds_to(@to)
    or @rounds_to(other.from)
    or @rounds_to(other.to)
}

spec fn Segment.offside(self, point: Point) -> Int {
  (@to.x - @from.x) * (point.y - @from.y) - (@to.y - @from.y) * (point.x - @from.x)
}

spec fn are_opposite(a: Int, b: Int) -> Bool { a < 0 < b or b < 0 < a }

// The point of the center line that's closest to `point`.
pub fn Segment.closest_to(self, point: Point) -> Point {
  require is_modest(point)
  claim never panics
  claim @bounds().has(result) and @rounds_to(result)
  claim every reach: Size {
    if @comes_near(exactly(point), reach) { measures_within(point, result, reach) }
  }

  whole = @from.distance_squared(@to)
  closest = if whole <= 0 {
    @from
  } else {
    @from.toward(@to, point.minus(@from).dot(@step()).clamp(0, whole), whole)
  }

  proof foot_measures_least(self, point, closest)
  closest
}

// How far `point` is from the ink. It's negative for a point that the ink covers.
pub fn Segment.gap_to(self, point: Point) -> Int { point.distance(@closest_to(point)) - @radius }

// Where the center lines cross. It's none if they only meet at an end, or lie along each other.
pub fn Segment.crossing(self, other: Segment) -> Point? {
  claim (result is not none) == @crosses(other)
  claim if result is some(point) { @rounds_to(point) and other.rounds_to(point) }

  before = other.step().cross(@from.minus(other.from))
  after = other.step().cross(@to.minus(other.from))
  if before.sign() * after.sign() >= 0 { return none }
  if @side_of(other.from) * @side_of(other.to) >= 0 { return none }
  point = @from.toward(@to, before.abs(), before.abs() + after.abs())
  proof crossing_is_on_both(self, other, point)
  point
}

fn Segment.side_of(self, point: Point) -> Int { @step().cross(point.minus(@from)).sign() }

// The shortest step between two center lines that don't cross, as a point on each.
pub fn Segment.closest_points(self, other: Segment) -> (Point, Point) {
  claim never panics
  claim @bounds().has(result.0) and other.bounds().has(result.1)
  claim @rounds_to(result.0) and other.rounds_to(result.1)
  claim result.0 == @from or result.0 == @to or result.1 == other.from or result.1 == other.to
  claim every reach: Size {
    if not @crosses(other) and @comes_within(other, reach) {
      measures_within(result.0, result.1, reach)
    }
  }

  // It's enough to measure from the four ends.
  prove every reach: Size {
    if not @crosses(other) and @comes_within(other, reach) {
      other.comes_near(exactly(@from), reach)
        or other.comes_near(exactly(@to), reach)
        or @comes_near(exactly(other.from), reach)
        or @comes_near(exactly(other.to), reach)
    }
  } by {
    closest_at_an_end(self, other, reach)
  }

  proof rounds_to_its_ends(self)
  proof rounds_to_its_ends(other)
  shorter(
    shorter((@from, other.closest_to(@from)), (@to, other.closest_to(@to))),
    shorter((@closest_to(other.from), other.from), (@closest_to(other.to), other.to)),
  )
}

fn shorter(a: (Point, Point), b: (Point, Point)) -> (Point, Point) {
  if a.0.distance_squared(a.1) <= b.0.distance_squared(b.1) { a } else { b }
}

// The width of the bare paper between two segments that don't cross. It's negative if their ink
// overlaps.
pub fn Segment.gap(self, other: Segment) -> Int {
  claim never panics
  claim result >= @bounds().separation(other.bounds()) - @radius - other.radius

  // It's never more than the true gap, rounded up to a tenth of a pixel.
  claim every reach: Size {
    if not @crosses(other) and @comes_within(other, reach) {
      result <= reach - @radius - other.radius
    }
  }

  // And the true gap is at most three tenths more than it.
  claim @comes_within(other, result + @radius + other.radius + 3)

  (here, there) = @closest_points(other)
  distance = here.distance(there)
  proof within_if_measured(self, other, here, there, distance)
  distance - @radius - other.radius
}

// The gap between any two segments. If they cross, their ink overlaps as far as it can.
pub fn Segment.paper_between(self, other: Segment) -> Int {
  claim @comes_within(other, result + @radius + other.radius + 3)
  claim every reach: Size {
    if @comes_within(other, reach) { result <= reach - @radius - other.radius }
  }

  crossing = @crossing(other) else return @gap(other)
  proof within_if_measured(self, other, crossing, crossing, 0)
  -Int(@radius) - other.radius
}

// Whether some point of the center line rounds to `point`.
pub fn Segment.passes_through(self, point: Point) -> Bool {
  claim if @rounds_to(point) { result }
  claim if result { @comes_near(exactly(point), 1) }

  proof if @rounds_to(point) { rounded_is_in_square(self, point) }
  proof if @meets_square(point) { square_is_near(self, point) }
  if not @bounds().has(point) { return false }

  // What rounds to a point is the square around it, with only its top left corner included.
  step = @step()
  offside = 2 * step.cross(point.minus(@from))
  offside.abs() < step.x.abs() + step.y.abs() or offside == step.x - step.y
}
