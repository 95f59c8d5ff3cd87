// Ties the strokes into a web of knots. Lines that cross share a knot there, so nothing that moves
// the knots can pull them apart.
import graph { UnionFind }
import ./contacts { Stretch, find_crossings, find_stitches, stretches_of }
import ./doodle { Stroke }
import ./point { Point }
import ./segment { Segment }

// A stretch of ink, with the knots that it runs through in order.
pub data Thread { segment: Segment, stroke: Size, knots: List<Size>, is_stitch: Bool }
  where not knots.is_empty()

pub data Web {
  knots: List<Point>,
  threads: List<Thread>,
  // The knots along each stroke, from its start to its end.
  lines: List<List<Size>>,
  // For each knot, a number that it shares with just the knots that ink connects it to.
  pieces: List<Size>,
}
  where pieces.size == knots.size
    and threads.all(thread => thread.knots.all(knot => knot < knots.size))

// A crossing has to be rounded to a whole position, which could make new crossings. So every
// segment is led through each knot that it rounds to. That's called snap rounding, and it leaves
// threads that meet only at knots.
pub fn weave(strokes: [Stroke]) -> Web {
  stretches = stretches_of(strokes)
  stitches = find_stitches(stretches)
  knots = knots_of(stretches + stitches)
  threads = stretches.map(stretch => thread_through(knots, stretch, is_stitch: false))
    + stitches.map(stitch => thread_through(knots, stitch, is_stitch: true))
  Web {
    lines: lines_of(threads, strokes.size),
    pieces: pieces_of(threads, knots.size),
    knots,
    threads,
  }
}

pub fn Thread.first(self) -> Size { @knots[0] }
pub fn Thread.last(self) -> Size { @knots[@knots.size - 1] }

pub fn Web.piece_of(self, thread: Thread) -> Size { @pieces[thread.first()] }

// A knot at each place where lines meet, including where a line meets itself.
pub fn Web.meetings(self) -> Set<Size> {
  var meetings = Set<Size>(), is_visited = List.filled(@knots.size, false)
  for line in @lines {
    for knot in line {
      if is_visited[knot] { meetings.add(knot) }
      is_visited[knot] = true
    }
  }

  for thread in @threads {
    if thread.is_stitch { meetings.add(thread.first()) }
  }

  meetings
}

// The ends of the stretches and the crossings, each once, from left to right.
fn knots_of(stretches: [Stretch]) -> List<Point> {
  var points = find_crossings(stretches)
  for stretch in stretches {
    points.push(stretch.segment.from)
    points.push(stretch.segment.to)
  }

  points.sort_with((a, b) => a.x < b.x or (a.x == b.x and a.y < b.y))
  var knots = List<Point>()
  for point in points {
    if knots.last() != point { knots.push(point) }
  }

  knots
}

fn thread_through(knots: [Point], stretch: Stretch, is_stitch: Bool = false) -> Thread {
  segment = stretch.segment
  bounds = segment.bounds()
  var route = List<Size>()
  for knot in knots.partition_point(point => point.x < bounds.left)..knots.size {
    if knots[knot].x > bounds.right { break }
    if bounds.has(knots[knot]) and segment.passes_through(knots[knot]) { route.push(knot) }
  }

  route.sort_by(knot => knots[knot].dot(segment.step()))
  Thread { segment, stroke: stretch.stroke, knots: route, is_stitch }
}

fn lines_of(threads: [Thread], stroke_count: Size) -> List<List<Size>> {
  var lines = List.filled(stroke_count, List<Size>())
  for thread in threads {
    if thread.is_stitch { continue }
    edit line = lines[thread.stroke]
    line.extend(thread.knots[if line.is_empty() { 0 } else { 1 }..])
  }

  lines
}

fn pieces_of(threads: [Thread], knot_count: Size) -> List<Size> {
  var pieces = UnionFind()
  for thread in threads {
    for knot in thread.knots { _ = pieces.union(thread.first(), knot) }
  }

  pieces.labels(knot_count)
}
