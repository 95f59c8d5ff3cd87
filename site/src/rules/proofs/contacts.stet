// Why no touch is missed. Two segments that touch go without a stitch only if they meet, or if two
// others of the same strokes are closer, and that can't go on forever.
part of contacts

import ../doodle { covers }
import ../exact { measures_across_and_down }

// The squared distance between two center lines, as it's measured.
spec fn apart(a: Segment, b: Segment) -> Int {
  opaque

  claim result >= 0

  if a.crosses(b) { return 0 }
  (from, to) = a.closest_points(b)
  squared_distance(from, to)
}

spec fn are_within(a: Segment, b: Segment, reach: Int) -> Bool {
  apart(a, b) < (reach + 1) * (reach + 1)
}

pub spec fn measure_as_touching(a: Segment, b: Segment) -> Bool {
  opaque

  // Rounding never hides a touch.
  claim every reach: Size {
    if reach <= a.radius + b.radius + bleed and a.comes_within(b, reach) { result }
  }

  are_within(a, b, a.radius + b.radius + bleed)
}

spec fn touch(a: Segment, b: Segment) -> Bool {
  opaque

  not a.crosses(b) and measure_as_touching(a, b)
}

// Whether `c` and `d` are on the same strokes as `a` and `b`.
spec fn are_alongside(stretches: [Stretch], a: Int, b: Int, c: Int, d: Int) -> Bool {
  require 0 <= a < stretches.size, 0 <= b < stretches.size

  0 <= c < stretches.size
    and 0 <= d < stretches.size
    and stretches[c].stroke == stretches[a].stroke
    and stretches[d].stroke == stretches[b].stroke
}

spec fn outdoes(stretches: [Stretch], a: Int, b: Int, c: Int, d: Int) -> Bool {
  require 0 <= a < stretches.size, 0 <= b < stretches.size

  if not are_alongside(stretches, a, b, c, d) { return false }
  here = apart(stretches[a].segment, stretches[b].segment)
  there = apart(stretches[c].segment, stretches[d].segment)
  there < here or (there == here and (c < a or (c == a and d < b)))
}

spec fn is_outdone(stretches: [Stretch], a: Int, b: Int) -> Bool {
  require 0 <= a < stretches.size, 0 <= b < stretches.size

  any c in 0..stretches.size {
    any d in 0..stretches.size { outdoes(stretches, a, b, c, d) }
  }
}

spec fn needs_no_stitch(stretches: [Stretch], a: Int, b: Int) -> Bool {
  opaque

  require 0 <= a < stretches.size, 0 <= b < stretches.size

  (first, second) = (stretches[a].segment, stretches[b].segment)
  first.meets(second) or not touch(first, second) or is_outdone(stretches, a, b)
}

spec fn is_settled(stretches: [Stretch], stitches: [Stretch], a: Int, b: Int) -> Bool {
  require 0 <= a < stretches.size, 0 <= b < stretches.size

  (first, second) = (stretches[a].segment, stretches[b].segment)
  needs_no_stitch(stretches, a, b) or any stitch in stitches {
    joins(stitch.segment, first, second)
      and squared_distance(stitch.segment.from, stitch.segment.to) == apart(first, second)
  }
}

spec fn all_are_settled(stretches: [Stretch], stitches: [Stretch]) -> Bool {
  every b in 0..stretches.size {
    every a in 0..b {
      if touch(stretches[a].segment, stretches[b].segment) { is_settled(stretches, stitches, a, b) }
    }
  }
}

proof fn boxes_overlap_if_touching(a: Segment, b: Segment) {
  require measure_as_touching(a, b)
  claim touching_box(a).overlaps(touching_box(b))

  if a.crosses(b) {
    crossing_boxes_overlap(a, b)
  } else {
    (from, to) = a.closest_points(b)
    measures_across_and_down(from, to, a.radius + b.radius + bleed)
  }
}

proof fn closest_is_held(stretches: [Stretch], stitches: [Stretch], a: Int, b: Int, reach: Size) {
  require are_grouped(stretches), all_are_settled(stretches, stitches)
  require 0 <= a < stretches.size,
    0 <= b < stretches.size,
    stretches[a].stroke < stretches[b].stroke
  require reach <= stretches[a].segment.radius + stretches[b].segment.radius + bleed
  require are_within(stretches[a].segment, stretches[b].segment, reach)
  decreases (apart(stretches[a].segment, stretches[b].segment), a, b)
  claim are_held(stretches, stitches, stretches[a].stroke, stretches[b].stroke, reach)

  if is_outdone(stretches, a, b) {
    prove every c in 0..stretches.size {
      every d in 0..stretches.size {
        if outdoes(stretches, a, b, c, d) {
          are_held(stretches, stitches, stretches[a].stroke, stretches[b].stroke, reach)
        }
      }
    } by {
      closest_is_held(stretches, stitches, c, d, reach)
    }
  }
}

proof fn touches_are_held(stretches: [Stretch], stitches: [Stretch]) {
  require are_grouped(stretches), all_are_settled(stretches, stitches)
  claim every i, a in stretches {
    every j, b in stretches {
      every reach: Size {
        if a.stroke < b.stroke
            and reach <= a.segment.radius + b.segment.radius + bleed
            and a.segment.comes_within(b.segment, reach) {
          are_held(stretches, stitches, a.stroke, b.stroke, reach)
        }
      }
    }
  } by {
    closest_is_held(stretches, stitches, i, j, reach)
  }
}

proof fn traced_if_covered(
  segments: [Segment],
  stretches: [Stretch],
  number: Size,
  stroke: Stroke,
) {
  require stretches.size == segments.size
  require every i, segment in segments { stretches[i] == Stretch { segment, stroke: number } }
  require every i in 0..stroke.points.size { covers(segments, stroke.leg(i)) }
  claim is_traced(stretches, number, stroke)
}
