// Finds where strokes cross, and where their ink touches without crossing.
import ./bounds { Bounds, each_alone, overlapping_pairs }
import ./doodle { Stroke }
import ./exact { Fraction, measures_within, squared_distance }
import ./point { Point, pixel }
import ./segment { Segment, crossing_boxes_overlap, within_if_farther }

part proofs/contacts

// Ink bleeds across a gap this narrow, so lines that look as if they touch count as touching.
pub const bleed = 2 * pixel

const stitch_radius = pixel
const rounding_bump = pixel / 2

// Whether two segments cross, or their ink overlaps or bleeds together.
pub fn are_touching(a: Segment, b: Segment) -> Bool {
  claim result == measure_as_touching(a, b)
  claim if a.comes_within(b, a.radius + b.radius + bleed) { result }
  claim if result { a.comes_within(b, a.radius + b.radius + bleed + 3) }

  paper = a.paper_between(b)
  prove apart(a, b) < (paper + a.radius + b.radius + 1) * (paper + a.radius + b.radius + 1)
  proof if paper <= bleed {
    within_if_farther(a, b, paper + a.radius + b.radius + 3, bleed + a.radius + b.radius + 3)
  }

  paper <= bleed
}

// A segment of a stroke, or a stitch. A stitch is a hair of ink between the centers of two lines
// that touch, and it belongs to the later of them.
pub data Stretch { segment: Segment, stroke: Size }

// Whether these are the strokes, each in one unbroken run, with nothing added or left out.
pub spec fn are_cut_from(stretches: [Stretch], strokes: [Stroke]) -> Bool {
  opaque

  are_grouped(stretches)
    and are_unbroken(stretches)
    and (every stretch in stretches { is_part_of(stretch, strokes) })
    and every number, stroke in strokes { is_traced(stretches, number, stroke) }
}

pub spec fn are_unbroken(stretches: [Stretch]) -> Bool {
  every i in 1..stretches.size {
    if stretches[i - 1].stroke == stretches[i].stroke {
      stretches[i - 1].segment.to == stretches[i].segment.from
    }
  }
}

pub spec fn is_part_of(stretch: Stretch, strokes: [Stroke]) -> Bool {
  stretch.stroke < strokes.size
    and stretch.segment.radius == strokes[stretch.stroke].nib.radius
    and strokes[stretch.stroke].includes(stretch.segment)
}

pub spec fn is_traced(stretches: [Stretch], number: Int, stroke: Stroke) -> Bool {
  opaque

  every i in 0..stroke.points.size {
    every along: Fraction {
      any stretch in stretches {
        stretch.stroke == number and stretch.segment.comes_near(stroke.leg(i).at(along), 1)
      }
    }
  }
}

// The segments of every stroke, in the order that they were drawn.
pub fn stretches_of(strokes: [Stroke]) -> List<Stretch> {
  claim are_cut_from(result, strokes)

  var stretches = List<Stretch>()
  for stroke, drawn in strokes {
    invariant are_grouped(stretches) and every done in stretches { done.stroke < stroke }
    invariant every done in 0..stroke { is_traced(stretches, done, strokes[done]) }

    segments = drawn.segments()
    more = segments.map(segment => Stretch { segment, stroke })
    proof traced_if_covered(segments, more, stroke, drawn)
    stretches.extend(more)
  }

  stretches
}

pub fn find_crossings(stretches: [Stretch]) -> List<Point> {
  claim every a in stretches {
    every b in stretches {
      if a.segment.crosses(b.segment) {
        any point in result { a.segment.rounds_to(point) and b.segment.rounds_to(point) }
      }
    }
  }

  prove every a in stretches {
    every b in stretches {
      if a.segment.crosses(b.segment) {
        a.segment != b.segment
          and a.segment.bounds().overlaps(b.segment.bounds())
          and b.segment.crosses(a.segment)
      }
    }
  } by {
    crossing_boxes_overlap(a.segment, b.segment)
  }

  all_overlaps(stretches.map(it => it.segment.bounds()))
    .filter_map(((a, b)) => stretches[a].segment.crossing(stretches[b].segment))
}

// Whether the stretches of each stroke are together, and of one width.
pub spec fn are_grouped(stretches: [Stretch]) -> Bool {
  every j, b in stretches {
    every a in stretches[..j] {
      a.stroke <= b.stroke and if a.stroke == b.stroke { a.segment.radius == b.segment.radius }
    }
  }
}

// Whether a stitch goes from one center line to the other, across no more than the ink and the
// bleed.
pub spec fn joins(stitch: Segment, a: Segment, b: Segment) -> Bool {
  a.rounds_to(stitch.from)
    and b.rounds_to(stitch.to)
    and measures_within(stitch.from, stitch.to, a.radius + b.radius + bleed)
}

// Whether two strokes meet somewhere, or have a stitch between them that's no longer than `reach`.
pub spec fn are_held(
  stretches: [Stretch],
  stitches: [Stretch],
  first: Size,
  second: Size,
  reach: Size,
) -> Bool {
  opaque

  any a in stretches {
    any b in stretches {
      a.stroke == first
        and b.stroke == second
        and (a.segment.meets(b.segment) or any stitch in stitches {
          joins(stitch.segment, a.segment, b.segment)
            and measures_within(stitch.segment.from, stitch.segment.to, reach)
        })
    }
  }
}

pub spec fn are_stitches_of(stitches: [Stretch], stretches: [Stretch]) -> Bool {
  opaque

  // Only ink that touches is stitched.
  (every stitch in stitches {
    any a in stretches {
      any b in stretches { joins(stitch.segment, a.segment, b.segment) }
    }
  })
    // Strokes that touch are held at least as close as they come anywhere.
    and every a in stretches {
      every b in stretches {
        every reach: Size {
          if a.stroke < b.stroke
              and reach <= a.segment.radius + b.segment.radius + bleed
              and a.segment.comes_within(b.segment, reach) {
            are_held(stretches, stitches, a.stroke, b.stroke, reach)
          }
        }
      }
    }
}

pub fn find_stitches(stretches: [Stretch]) -> List<Stretch> {
  proved require are_grouped(stretches)
  claim are_stitches_of(result, stretches)

  pairs = near_pairs(stretches.map(it => it.segment), each_alone(stretches.size))
  stitches = pairs.filter_map(((a, b)) => stitch_between(stretches, a, b))
  prove every (a, b) in pairs { is_settled(stretches, stitches, a, b) }
  proof touches_are_held(stretches, stitches)
  stitches
}

// The two stretches that each stitch goes between.
pub fn stitched_pairs(stretches: [Stretch]) -> List<(Size, Size)> {
  near_pairs(stretches.map(it => it.segment), each_alone(stretches.size))
    .filter(((a, b)) => stitch_between(stretches, a, b) is not none)
}

// Every two segments of different groups that might touch, with the lower group's first.
pub fn near_pairs(segments: [Segment], groups: [Size]) -> List<(Size, Size)> {
  require groups.size == segments.size
  claim every (a, b) in result {
    a < segments.size and b < segments.size and groups[a] < groups[b]
  }

  claim every a, first in segments {
    every b, second in segments {
      if groups[a] < groups[b] and measure_as_touching(first, second) { result.has((a, b)) }
    }
  }

  boxes = segments.map(touching_box)
  prove every a, first in segments {
    every b, second in segments {
      if measure_as_touching(first, second) { boxes[a].overlaps(boxes[b]) }
    }
  } by {
    boxes_overlap_if_touching(first, second)
  }

  overlapping_pairs(boxes, groups)
}

// Two segments can touch only if these boxes overlap.
pub fn touching_box(segment: Segment) -> Bounds {
  segment.bounds().grown(segment.radius + bleed / 2)
}

pub fn all_overlaps(boxes: [Bounds]) -> List<(Size, Size)> {
  claim every (a, b) in result { a < boxes.size and b < boxes.size and a != b }
  claim every a in 0..boxes.size {
    every b in 0..boxes.size {
      if a != b and boxes[a].overlaps(boxes[b]) { result.has((a, b)) or result.has((b, a)) }
    }
  }

  overlapping_pairs(boxes, each_alone(boxes.size))
}

// Where two lines touch, many of their segments do. Only the closest two get a stitch, and none is
// needed if the center lines meet.
fn stitch_between(stretches: [Stretch], a: Int, b: Int) -> Stretch? {
  proved require 0 <= a < b < stretches.size
  claim if result is some(stitch) {
    joins(stitch.segment, stretches[a].segment, stretches[b].segment)
      and squared_distance(stitch.segment.from, stitch.segment.to)
        == apart(stretches[a].segment, stretches[b].segment)
  }

  claim if result is none { needs_no_stitch(stretches, a, b) }

  (first, second) = (stretches[a].segment, stretches[b].segment)
  if not are_touching(first, second) { return none }
  here = separation(stretches, a, b)
  if here == 0 or comes_closer_nearby(stretches, a, b, here) { return none }
  (from, to) = first.closest_points(second)
  Stretch { segment: Segment { from, to, radius: stitch_radius }, stroke: stretches[b].stroke }
}

// Whether the lines come closer than `here` somewhere along the same contact. A tie goes to the
// earlier segments. The search goes on over bumps that are only due to rounding, or lines that run
// side by side would be stitched into a ladder.
fn comes_closer_nearby(stretches: [Stretch], a: Int, b: Int, here: Int) -> Bool {
  proved require 0 <= a < stretches.size and 0 <= b < stretches.size
  proved require here == apart(stretches[a].segment, stretches[b].segment)
  claim if result { is_outdone(stretches, a, b) }

  var reached: List<(Int, Int)> = [(a, b)], done = 0
  var seen = Set.of(reached)
  while done < reached.size {
    invariant every (c, d) in reached { are_alongside(stretches, a, b, c, d) }

    for (c, d) in steps_from(stretches, reached[done].0, reached[done].1) {
      there = separation(stretches, c, d)
      if (there, c, d) < (here, a, b) { return true }
      if there.isqrt() <= here.isqrt() + rounding_bump and seen.add((c, d)) { reached.push((c, d)) }
    }

    done += 1
  }

  false
}

// The pairs of segments that are one step along either line.
fn steps_from(stretches: [Stretch], a: Int, b: Int) -> List<(Int, Int)> {
  proved require 0 <= a < stretches.size and 0 <= b < stretches.size
  claim every (c, d) in result { are_alongside(stretches, a, b, c, d) }

  var steps = List<(Int, Int)>()
  if continues(stretches, a) { steps.push((a - 1, b)) }
  if continues(stretches, b) { steps.push((a, b - 1)) }
  if continues(stretches, a + 1) { steps.push((a + 1, b)) }
  if continues(stretches, b + 1) { steps.push((a, b + 1)) }
  steps
}

// Whether a stretch carries on from the one before it.
fn continues(stretches: [Stretch], i: Int) -> Bool {
  0 < i < stretches.size and stretches[i - 1].stroke == stretches[i].stroke
}

// The squared distance between two center lines.
fn separation(stretches: [Stretch], a: Int, b: Int) -> Int {
  claim result == apart(stretches[a].segment, stretches[b].segment)

  (first, second) = (stretches[a].segment, stretches[b].segment)
  if first.crossing(second) is not none { return 0 }
  (from, to) = first.closest_points(second)
  from.distance_squared(to)
}
