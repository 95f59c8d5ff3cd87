// Why what's known of the stretches and the stitches holds of the threads that are made from them.
part of web

import ../contacts { are_cut_from, are_held, bleed, joins, are_stitches_of }
import ../exact { measures_within }
import ../weaving { follow_strokes, hold_touches, steps_along, stitch_only_touches, tie_strokes }

// From left to right and then from top to bottom, with no point twice.
spec fn is_in_order(points: [Point]) -> Bool {
  every j in 0..points.size {
    every i in 0..j {
      points[i].x < points[j].x or (points[i].x == points[j].x and points[i].y < points[j].y)
    }
  }
}

proof fn ends_come_first_and_last(segment: Segment, point: Point) {
  require segment.bounds().has(point)

  spec x = segment.to.x - segment.from.x
  spec y = segment.to.y - segment.from.y
  claim point == segment.from or point.x * x + point.y * y > segment.from.x * x + segment.from.y * y
  claim point == segment.to or point.x * x + point.y * y < segment.to.x * x + segment.to.y * y
}

proof fn shares_if_on_both(a: Thread, b: Thread, knots: [Point]) {
  require runs_through(a, knots), runs_through(b, knots)
  require any point in knots { a.segment.rounds_to(point) and b.segment.rounds_to(point) }
  claim share_a_knot(a, b)
}

spec fn are_made_from(
  threads: [Thread],
  knots: [Point],
  stretches: [Stretch],
  stitches: [Stretch],
) -> Bool {
  is_in_order(knots)
    and are_knotted(threads, knots)
    and threads.size == stretches.size + stitches.size
    and every i, thread in threads {
      thread.is_stitch == (i >= stretches.size)
        and Stretch { segment: thread.segment, stroke: thread.stroke }
          == if i < stretches.size { stretches[i] } else { stitches[i - stretches.size] }
    }
}

// Each stroke's threads come together, end to end, and the stitches come last.
spec fn are_in_runs(threads: [Thread]) -> Bool {
  every i in 1..threads.size {
    (before, thread) = (threads[i - 1], threads[i])
    thread.is_stitch
      or (not before.is_stitch
        and (before.stroke < thread.stroke
          or (before.stroke == thread.stroke and before.last() == thread.first())))
  }
}

pub proof fn ends_are_knots(thread: Thread, knots: [Point]) {
  require runs_through(thread, knots)
  claim every knot in thread.knots { knot < knots.size }
  claim thread.first() < knots.size and knots[thread.first()] == thread.segment.from
  claim thread.last() < knots.size and knots[thread.last()] == thread.segment.to
}

proof fn threads_follow(
  threads: [Thread],
  knots: [Point],
  stretches: [Stretch],
  stitches: [Stretch],
  strokes: [Stroke],
) {
  require are_made_from(threads, knots, stretches, stitches), are_cut_from(stretches, strokes)
  claim follow_strokes(threads, strokes) and are_in_runs(threads)
  claim every thread in threads {
    every knot in thread.knots { knot < knots.size }
  }
}

proof fn has_end_of(thread: Thread, other: Thread, knots: [Point]) {
  require runs_through(thread, knots), runs_through(other, knots)
  claim if thread.segment.rounds_to(other.segment.from) { thread.knots.has(other.first()) }
  claim if thread.segment.rounds_to(other.segment.to) { thread.knots.has(other.last()) }
}

proof fn share_if_they_meet(threads: [Thread], knots: [Point], a: Thread, b: Thread) {
  require are_knotted(threads, knots), threads.has(a), threads.has(b), a.segment.meets(b.segment)
  claim share_a_knot(a, b)

  has_end_of(a, b, knots)
}

proof fn tied_if_held(
  threads: [Thread],
  knots: [Point],
  stretches: [Stretch],
  stitches: [Stretch],
  first: Size,
  second: Size,
  reach: Size,
) {
  require are_made_from(threads, knots, stretches, stitches)
  require are_held(stretches, stitches, first, second, reach)
  claim tie_strokes(threads, first, second, reach)

  prove every i, a in stretches {
    every j, b in stretches {
      if a.stroke == first and b.stroke == second and a.segment.meets(b.segment) {
        tie_strokes(threads, first, second, reach)
      }
    }
  } by {
    share_if_they_meet(threads, knots, threads[i], threads[j])
  }

  prove every i, a in stretches {
    every j, b in stretches {
      every k, stitch in stitches {
        if a.stroke == first
            and b.stroke == second
            and joins(stitch.segment, a.segment, b.segment)
            and measures_within(stitch.segment.from, stitch.segment.to, reach) {
          tie_strokes(threads, first, second, reach)
        }
      }
    }
  } by {
    thread = threads[stretches.size + k]
    has_end_of(threads[i], thread, knots)
    has_end_of(threads[j], thread, knots)
  }
}

proof fn threads_hold(
  threads: [Thread],
  knots: [Point],
  stretches: [Stretch],
  stitches: [Stretch],
) {
  require are_made_from(threads, knots, stretches, stitches), are_stitches_of(stitches, stretches)
  claim hold_touches(threads) and stitch_only_touches(threads)

  prove every i, a in threads {
    every j, b in threads {
      every reach: Size {
        if not a.is_stitch
            and not b.is_stitch
            and a.stroke < b.stroke
            and reach <= a.segment.radius + b.segment.radius + bleed
            and a.segment.comes_within(b.segment, reach) {
          tie_strokes(threads, a.stroke, b.stroke, reach)
        }
      }
    }
  } by {
    prove are_held(stretches, stitches, stretches[i].stroke, stretches[j].stroke, reach)
    tied_if_held(threads, knots, stretches, stitches, a.stroke, b.stroke, reach)
  }
}

proof fn steps_go_on(line: [Size], thread: Thread, threads: [Thread]) {
  require threads.has(thread), not thread.is_stitch, steps_along(line, thread.stroke, threads)
  require line.is_empty() or line.last() == thread.first()

  spec longer = line + thread.knots[if line.is_empty() { 0 } else { 1 }..]
  claim steps_along(longer, thread.stroke, threads) and longer.last() == thread.last()
  claim goes_through(longer, thread)
  claim every other in threads {
    if goes_through(line, other) { goes_through(longer, other) }
  }
}

spec fn is_in_one_set(sets: UnionFind, thread: Thread, count: Int) -> Bool {
  require 0 <= count <= thread.knots.size

  every knot in thread.knots[..count] {
    sets.smallest_in_set(knot) == sets.smallest_in_set(thread.first())
  }
}

// The sets join no two knots that could be kept apart without cutting a thread.
spec fn joins_no_more(sets: UnionFind, threads: [Thread], knot_count: Size) -> Bool {
  (every knot in 0..knot_count { 0 <= sets.smallest_in_set(knot) < knot_count })
    and every groups: List<Size> {
      if groups.size == knot_count and cuts_no_thread(groups, threads) {
        every knot in 0..knot_count { groups[sets.smallest_in_set(knot)] == groups[knot] }
      }
    }
}
