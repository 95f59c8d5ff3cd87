// How far each stretch of ink may stray, which depends on its nearest unconnected neighbor.
import ./bounds { Bounds, overlapping_pairs }
import ./point { Point, pixel }
import ./segment { Segment }

// Nothing strays farther than this, however much room it has.
pub const longest_leash = 8 * pixel

// A line may use a third of the gap to a neighbor. The neighbor may use another third, which leaves
// a third of it as bare paper in the worst case.
pub spec fn limit(segment: Segment, neighbor: Segment) -> Int {
  opaque

  max(measured_gap(segment, neighbor) else (3 * longest_leash), 0) / 3
}

// This is never none, since `gap` is proved not to panic. The optional spares the prover from
// showing that again at each use.
fn measured_gap(segment: Segment, neighbor: Segment) -> Int? { segment.gap(neighbor) }

// This holds the limit to the true distance, whatever `gap` does.
pub proof fn limit_is_a_third(segment: Segment, neighbor: Segment, reach: Size) {
  require not segment.crosses(neighbor), segment.comes_within(neighbor, reach)
  claim 0 <= limit(segment, neighbor) <= max(reach - segment.radius - neighbor.radius, 0) / 3
}

fn allowance(segment: Segment, neighbor: Segment) -> Int {
  claim result == limit(segment, neighbor) and result >= 0

  max(segment.gap(neighbor), 0) / 3
}

// The longest leash that each segment can have. `pieces` says which of them are connected.
pub fn segment_leashes(segments: [Segment], pieces: [Size]) -> List<Int> {
  require pieces.size == segments.size
  claim result.size == segments.size and every leash in result { 0 <= leash <= longest_leash }
  claim every a in 0..segments.size {
    every b in 0..segments.size {
      if pieces[a] != pieces[b] { result[a] <= limit(segments[a], segments[b]) }
    }
  }

  // And none is shorter than it has to be.
  claim every a, leash in result { is_needed(segments, pieces, a, leash) }

  var leashes = List.filled(segments.size, longest_leash)
  pairs = neighbors(segments, pieces)
  for (a, b) in pairs {
    leashes[a] = min(leashes[a], allowance(segments[a], segments[b]))
  }

  leashes
}

spec fn is_needed(segments: [Segment], pieces: [Size], a: Int, leash: Int) -> Bool {
  require 0 <= a < segments.size, pieces.size == segments.size

  leash == longest_leash or any b in 0..segments.size {
    pieces[a] != pieces[b] and leash == limit(segments[a], segments[b])
  }
}

// Each segment with each unconnected one that's near enough to matter.
fn neighbors(segments: [Segment], pieces: [Size]) -> List<(Size, Size)> {
  require pieces.size == segments.size
  claim every (a, b) in result {
    a < segments.size and b < segments.size and pieces[a] != pieces[b]
  }

  claim every a in 0..segments.size {
    every b in 0..segments.size {
      if pieces[a] != pieces[b] and limit(segments[a], segments[b]) < longest_leash {
        result.has((a, b))
      }
    }
  }

  boxes = segments.map(surroundings)

  // The pairs that the search leaves out are too far apart to matter.
  prove every a in 0..segments.size {
    every b in 0..segments.size {
      boxes[a].overlaps(boxes[b]) or limit(segments[a], segments[b]) >= longest_leash
    }
  }

  pairs = overlapping_pairs(boxes, pieces)
  pairs + pairs.map(((a, b)) => (b, a))
}

// Two segments can shorten each other's leashes only if these boxes overlap.
fn surroundings(segment: Segment) -> Bounds {
  segment.bounds().grown(segment.radius + 3 * longest_leash / 2)
}

// The step itself if the leash is long enough, and otherwise a shorter one in its direction.
pub fn rein_in(step: Point, leash: Int) -> Point {
  require leash >= 0
  claim result.dot(result) <= leash * leash
  claim if step.dot(step) <= leash * leash { result == step }

  if step.dot(step) <= leash * leash { return step }
  length = step.dot(step).isqrt() + 1
  (x, y) = (step.x * leash / length, step.y * leash / length)
  proof shrinks(step.x, leash, length)
  proof shrinks(step.y, leash, length)
  prove (x * x + y * y) * (length * length) <= step.dot(step) * (leash * leash)
  Point { x, y }
}

// Division rounds toward zero, so it never makes a step longer.
proof fn shrinks(size: Int, leash: Int, length: Int) {
  require length > 0

  spec part = size * leash / length
  claim part * part * (length * length) <= size * size * (leash * leash)

  prove (part * length).abs() <= (size * leash).abs()
}
