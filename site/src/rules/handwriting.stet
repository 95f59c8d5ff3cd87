// Turns the places that a pointer reported into the line that the hand meant.
import ./doodle { nearest_on_sheet }
import ./point { Point, pixel }
import ./segment { Segment }
import ./vector { Vector }

// Reports that are closer together than this are mostly the jitter of a mouse.
const shortest_step = 4 * pixel
const curve_step = 5.0

// Adds a place to a line that's being drawn. The last point follows the pointer until it has moved
// far enough to be worth keeping, or turns back.
pub fn extend_trail(edit trail: List<Point>, point: Point) {
  claim trail.last() == point

  if trail is [.., kept, last] and is_jitter(kept, last, point) { _ = trail.pop() }
  trail.push(point)
}

fn is_jitter(from: Point, at: Point, to: Point) -> Bool {
  turns_back = at.minus(from).dot(to.minus(at)) < 0
  from.distance(at) < if turns_back { shortest_step / 2 } else { shortest_step }
}

// A longer step would bulge where it's smoothed.
const longest_shortcut = 20 * pixel

// The rest of a pixel is left for rounding.
const widest_miss = pixel - 2

// Of some places that were reported at once, those that are needed to pass within a pixel of all.
// Otherwise a mouse that reports more often would make a line of more segments, and use up the
// room.
pub fn thinned(start: Point, places: [Point]) -> List<Point> {
  if places.size <= 1 { return places }
  end = places[places.size - 1]
  shortcut = Segment { from: start, to: end, radius: 0 }
  if start.distance(end) <= longest_shortcut
      and places.all(it => shortcut.gap_to(it) <= widest_miss) {
    return [end]
  }

  half = places.size / 2
  thinned(start, places[..half]) + thinned(places[half - 1], places[half..])
}

// A curve through the trail's points. A quick hand leaves few of them, and would otherwise draw a
// polygon. Sharp corners stay sharp.
pub fn smoothed(trail: [Point]) -> List<Point> {
  places = trail.map(point => Vector.of(point))
  var curve: List<Point> = [trail.first() else return []]
  for i in 1..places.size {
    (from, to) = (places[i - 1], places[i])
    if from == to { continue }
    length = (to - from).length()
    ahead = (to - from).direction()
    leaving = heading(ahead, (from - places[max(i - 2, 0)]).direction()) * (length / 3.0)
    arriving =
      heading(ahead, (places[min(i + 1, places.size - 1)] - to).direction()) * (length / 3.0)
    for place in bezier(from, from + leaving, to - arriving, to) {
      curve.push(nearest_on_sheet(place.rounded()))
    }
  }

  curve
}

// Halfway between this step's direction and its neighbor's, unless they make a corner of more than
// about 55 degrees.
fn heading(own: Vector, neighbor: Vector) -> Vector {
  if (own - neighbor).length() > 0.92 { own } else { (own + neighbor).direction() }
}

// Points along a cubic Bézier curve, leaving out its start.
pub fn bezier(a: Vector, b: Vector, c: Vector, d: Vector) -> List<Vector> {
  length = (b - a).length() + (c - b).length() + (d - c).length()
  count = (length / curve_step).ceil().to_int_clamped(1, 1000)
  List.filled_by(count, i => {
    t = F64(i + 1) / F64(count)
    u = 1.0 - t
    a * (u * u * u) + b * (3.0 * u * u * t) + c * (3.0 * u * t * t) + d * (t * t * t)
  })
}
