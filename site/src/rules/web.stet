// Ties the strokes into a web of knots. Lines that cross share a knot there, so nothing that moves
// the knots can pull them apart.
import graph { UnionFind }
import ./contacts { Stretch, find_crossings, find_stitches, stretches_of }
import ./doodle { Stroke }
import ./exact { exactly }
import ./point { Point }
import ./segment { Segment, rounded_is_in_square, rounds_to_its_ends }
import ./weaving {
  are_knotted, are_lines_of, are_pieces_of, cuts_no_thread, goes_through, is_web_of, runs_through,
  share_a_knot,
}

part proofs/web

// A stretch of ink, with the knots that it runs through in order.
pub data Thread { segment: Segment, stroke: Size, knots: List<Size>, is_stitch: Bool }
  where not knots.is_empty()

pub data Web {
  knots: List<Point>,
  threads: List<Thread>,
  // The knots along each stroke, from its start to its end.
  lines: List<List<Size>>,
  // For each knot, a number that it shares with just the knots that ink connects it to.
  pieces: List<Size>,
}
  where pieces.size == knots.size
    and threads.all(thread => thread.knots.all(knot => knot < knots.size))

// A crossing has to be rounded to a whole position, which could make new crossings. So every
// segment is led through each knot that it rounds to. That's called snap rounding, and it leaves
// threads that meet only at knots.
pub fn weave(strokes: [Stroke]) -> Web {
  claim is_web_of(result, strokes)

  stretches = stretches_of(strokes)
  stitches = find_stitches(stretches)
  (knots, threads) = tie(stretches, stitches)
  proof threads_follow(threads, knots, stretches, stitches, strokes)
  proof threads_hold(threads, knots, stretches, stitches)
  Web {
    lines: lines_of(threads, strokes.size),
    pieces: pieces_of(threads, knots.size),
    knots,
    threads,
  }
}

pub fn Thread.first(self) -> Size { @knots[0] }
pub fn Thread.last(self) -> Size { @knots[@knots.size - 1] }

pub fn Web.piece_of(self, thread: Thread) -> Size { @pieces[thread.first()] }

// A knot at each place where lines meet, including where a line meets itself.
pub fn Web.meetings(self) -> Set<Size> {
  var meetings = Set<Size>(), is_visited = List.filled(@knots.size, false)
  for line in @lines {
    for knot in line {
      if is_visited[knot] { meetings.add(knot) }
      is_visited[knot] = true
    }
  }

  for thread in @threads {
    if thread.is_stitch { meetings.add(thread.first()) }
  }

  meetings
}

// The knots, and a thread for each stretch and then each stitch.
fn tie(stretches: [Stretch], stitches: [Stretch]) -> (List<Point>, List<Thread>) {
  claim are_made_from(result.1, result.0, stretches, stitches)

  all = stretches + stitches
  knots = knots_of(all)
  threads =
    List.filled_by(all.size, i => thread_through(knots, all[i], is_stitch: i >= stretches.size))
  prove every i, a in threads {
    every j, b in threads {
      if a.segment.crosses(b.segment) { share_a_knot(a, b) }
    }
  } by {
    prove all[i].segment.crosses(all[j].segment)
    shares_if_on_both(a, b, knots)
  }

  (knots, threads)
}

// The ends of the stretches and the crossings, each once, from left to right.
pub fn knots_of(stretches: [Stretch]) -> List<Point> {
  claim is_in_order(result)
  claim every stretch in stretches {
    result.has(stretch.segment.from) and result.has(stretch.segment.to)
  }

  claim every a in stretches {
    every b in stretches {
      if a.segment.crosses(b.segment) {
        any point in result { a.segment.rounds_to(point) and b.segment.rounds_to(point) }
      }
    }
  }

  var points = find_crossings(stretches)
  for i, stretch in stretches {
    invariant every done in stretches[..i] {
      points.has(done.segment.from) and points.has(done.segment.to)
    }

    points.push(stretch.segment.from)
    points.push(stretch.segment.to)
  }

  in_order(points)
}

fn in_order(take points: List<Point>) -> List<Point> {
  claim is_in_order(result) and every point in old points { result.has(point) }

  points.sort_with((a, b) => a.x < b.x or (a.x == b.x and a.y < b.y))
  var knots = List<Point>()
  for i, point in points {
    invariant is_in_order(knots) and every done in points[..i] { knots.has(done) }
    invariant if i == 0 { knots.is_empty() } else { knots.last() == points[i - 1] }

    if knots.last() != point { knots.push(point) }
  }

  knots
}

fn thread_through(knots: [Point], stretch: Stretch, is_stitch: Bool = false) -> Thread {
  proved require is_in_order(knots)
  proved require knots.has(stretch.segment.from) and knots.has(stretch.segment.to)
  claim result.segment == stretch.segment and result.stroke == stretch.stroke
  claim result.is_stitch == is_stitch and runs_through(result, knots)

  segment = stretch.segment
  var route = knots_on(knots, segment)
  proof rounds_to_its_ends(segment)
  route.sort_by(knot => knots[knot].dot(segment.step()))
  prove any knot in route { knots[knot] == segment.from }
  prove any knot in route { knots[knot] == segment.to }
  proof ends_come_first_and_last(segment, knots[route[0]])
  proof ends_come_first_and_last(segment, knots[route[route.size - 1]])
  Thread { segment, stroke: stretch.stroke, knots: route, is_stitch }
}

fn knots_on(knots: [Point], segment: Segment) -> List<Size> {
  proved require is_in_order(knots)
  claim every knot in result {
    knot < knots.size
      and segment.bounds().has(knots[knot])
      and segment.comes_near(exactly(knots[knot]), 1)
  }

  claim every knot, point in knots {
    if segment.rounds_to(point) { result.has(knot) }
  }

  bounds = segment.bounds()
  prove every point in knots {
    if segment.rounds_to(point) { bounds.has(point) }
  } by {
    rounded_is_in_square(segment, point)
  }

  var found = List<Size>()
  for knot in knots.partition_point(point => point.x < bounds.left)..knots.size {
    if knots[knot].x > bounds.right { break }
    if bounds.has(knots[knot]) and segment.passes_through(knots[knot]) { found.push(knot) }
  }

  found
}

fn lines_of(threads: [Thread], stroke_count: Size) -> List<List<Size>> {
  proved require are_in_runs(threads)
  claim result.size == stroke_count and are_lines_of(result, threads)

  var lines = List.filled(stroke_count, List<Size>())
  for i, thread in threads {
    invariant every number, line in lines { steps_along(line, number, threads) }
    invariant if i == 0 or not threads[i - 1].is_stitch {
      every number, line in lines {
        if i == 0 or number > threads[i - 1].stroke {
          line.is_empty()
        } else if number == threads[i - 1].stroke {
          line.last() == threads[i - 1].last()
        }
      }
    }

    if thread.is_stitch { continue }
    edit line = lines[thread.stroke]
    proof steps_go_on(line, thread, threads)
    line.extend(thread.knots[if line.is_empty() { 0 } else { 1 }..])
  }

  lines
}

fn pieces_of(threads: [Thread], knot_count: Size) -> List<Size> {
  proved require every thread in threads {
    every knot in thread.knots { knot < knot_count }
  }

  claim result.size == knot_count and are_pieces_of(result, threads)

  var pieces = UnionFind()
  for i, thread in threads {
    invariant every done in threads[..i] { is_in_one_set(pieces, done, done.knots.size) }
    invariant joins_no_more(pieces, threads, knot_count)

    for knot in thread.knots { _ = pieces.union(thread.first(), knot) }
  }

  pieces.labels(knot_count)
}
