// A short, straight stretch of ink, and how two of them lie.
import ./bounds { Bounds }
import ./point { Point }

// The ink is everything within `radius` of the center line. A dot has both ends in one place.
pub data Segment { from: Point, to: Point, radius: u16 } where is_modest(from) and is_modest(to)

// This is far beyond the sheet, and near enough that the sums below can't overflow.
fn is_modest(point: Point) -> Bool {
  -50_000 <= point.x <= 50_000 and -50_000 <= point.y <= 50_000
}

pub fn Segment.step(self) -> Point { @to.minus(@from) }
pub fn Segment.bounds(self) -> Bounds { Bounds.between(@from, @to) }

// The point of the center line that's closest to `point`.
pub fn Segment.closest_to(self, point: Point) -> Point {
  require is_modest(point)
  claim never panics
  claim @bounds().has(result)

  whole = @from.distance_squared(@to)
  if whole <= 0 { return @from }
  @from.toward(@to, point.minus(@from).dot(@step()).clamp(0, whole), whole)
}

// How far `point` is from the ink. It's negative for a point that the ink covers.
pub fn Segment.gap_to(self, point: Point) -> Int { point.distance(@closest_to(point)) - @radius }

// Where the center lines cross. It's none if they only meet at an end, or lie along each other.
pub fn Segment.crossing(self, other: Segment) -> Point? {
  before = other.step().cross(@from.minus(other.from))
  after = other.step().cross(@to.minus(other.from))
  if before.sign() * after.sign() >= 0 { return none }
  if @side_of(other.from) * @side_of(other.to) >= 0 { return none }
  @from.toward(@to, before.abs(), before.abs() + after.abs())
}

fn Segment.side_of(self, point: Point) -> Int { @step().cross(point.minus(@from)).sign() }

// The shortest step between two center lines that don't cross, as a point on each.
pub fn Segment.closest_points(self, other: Segment) -> (Point, Point) {
  claim never panics
  claim @bounds().has(result.0) and other.bounds().has(result.1)

  shorter(
    shorter((@from, other.closest_to(@from)), (@to, other.closest_to(@to))),
    shorter((@closest_to(other.from), other.from), (@closest_to(other.to), other.to)),
  )
}

fn shorter(a: (Point, Point), b: (Point, Point)) -> (Point, Point) {
  if a.0.distance_squared(a.1) <= b.0.distance_squared(b.1) { a } else { b }
}

// The width of the bare paper between two segments that don't cross. It's negative if their ink
// overlaps.
pub fn Segment.gap(self, other: Segment) -> Int {
  claim never panics
  claim result >= @bounds().separation(other.bounds()) - @radius - other.radius

  (here, there) = @closest_points(other)
  here.distance(there) - @radius - other.radius
}

// Whether some point of the center line rounds to `point`.
pub fn Segment.passes_through(self, point: Point) -> Bool {
  if not @bounds().has(point) { return false }

  // What rounds to a point is the square around it, with only its top left corner included.
  step = @step()
  offside = 2 * step.cross(point.minus(@from))
  offside.abs() < step.x.abs() + step.y.abs() or offside == step.x - step.y
}
