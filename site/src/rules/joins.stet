// Keeps lines joined when they're resized, turned or made finer. Where only their ink touched, a
// gap may open.
import ./contacts {
  Stretch, are_touching, bleed, near_pairs, stitched_pairs, stretches_of, touching_box,
}
import ./doodle { Stroke, parts_of }
import ./point { Point }
import ./promises { come_within }
import ./segment { Segment }

part proofs/joins

// Lines with this much paper between them are surely joined, however they're rounded.
pub const sure_bleed = bleed - 5

// And this is the most paper that rounding could hide in a touch.
pub const widest_gap = bleed + 5

// The straight part of a line that ends at its point number `end`.
pub data Leg { line: Size, end: Size }

// Two legs whose ink touches. They may be parts of one line.
pub data Touch { first: Leg, second: Leg }

fn Leg.in_strokes(self, strokes: [Stroke]) -> Segment {
  require @line < strokes.size, @end < strokes[@line].points.size
  claim never panics
  claim result == strokes[@line].leg(@end)

  stroke = strokes[@line]
  Segment {
    from: stroke.points[max(@end - 1, 0)],
    to: stroke.points[@end],
    radius: stroke.nib.radius,
  }
}

pub spec fn are_touches_of(touches: [Touch], strokes: [Stroke]) -> Bool {
  every b, second in strokes {
    every a, first in strokes[..b] {
      if come_within(first, second, first.nib.radius + second.nib.radius + sure_bleed) {
        has_touch(touches, a, b)
      }
    }
  }
}

// There's one at each stitch, since any of them may close a shape. Lines that have no stitch cross
// or meet, and get one where they do.
pub fn find_touches(strokes: [Stroke]) -> List<Touch> {
  claim are_touches_of(result, strokes)

  var touches = stitched_touches(strokes)
  stitched = Set.of(touches.map(touch => (touch.first.line, touch.second.line)))
  touches + closest_touches(strokes)
    .filter(touch => not stitched.has((touch.first.line, touch.second.line)))
}

fn legs_of(strokes: [Stroke]) -> List<Leg> {
  claim every leg in result {
    leg.line < strokes.size and leg.end < strokes[leg.line].points.size
  }

  claim every line, stroke in strokes {
    every end in 0..stroke.points.size { result.has(Leg { line, end }) }
  }

  var legs = List<Leg>()
  for line, stroke in strokes {
    for end in 0..stroke.points.size { legs.push(Leg { line, end }) }
  }

  legs
}

// For each two lines that touch, the legs that come closest.
fn closest_touches(strokes: [Stroke]) -> List<Touch> {
  claim are_touches_of(result, strokes)

  legs = legs_of(strokes)
  segments = legs.map(leg => leg.in_strokes(strokes))
  pairs = touching_pairs(segments, legs.map(leg => leg.line))
  var closest = Map<(Size, Size), (Int, Touch)>()
  for at, (a, b) in pairs {
    invariant every lines, (_, touch) in closest { lines == (touch.first.line, touch.second.line) }
    invariant every (c, d) in pairs[..at] { closest.has((legs[c].line, legs[d].line)) }

    found = (segments[a].paper_between(segments[b]), Touch { first: legs[a], second: legs[b] })
    edit best = closest.get_or_insert((legs[a].line, legs[b].line), found)
    if found.0 < best.0 { best = found }
  }

  touches = closest.values().map(it => it.1)
  prove every (a, b) in pairs { has_touch(touches, legs[a].line, legs[b].line) }
  prove every a, first in legs {
    every b, second in legs {
      if first.line < second.line
          and surely_touch(
            strokes[first.line].leg(first.end),
            strokes[second.line].leg(second.end),
          ) {
        has_touch(touches, first.line, second.line)
      }
    }
  } by {
    prove pairs.has((a, b))
  }

  proof touches_of_all_legs(touches, strokes, legs)
  touches
}

// The segments of different lines that surely touch, with the earlier line's first.
fn touching_pairs(segments: [Segment], lines: [Size]) -> List<(Size, Size)> {
  require lines.size == segments.size
  claim every (a, b) in result { a < segments.size and b < segments.size }
  claim every a, first in segments {
    every b, second in segments {
      if lines[a] < lines[b] and surely_touch(first, second) { result.has((a, b)) }
    }
  }

  var pairs = List<(Size, Size)>()
  for (a, b) in near_pairs(segments, lines) {
    if segments[a].paper_between(segments[b]) <= sure_bleed { pairs.push((a, b)) }
  }

  pairs
}

// A stitch goes between two stretches, but a touch has to name their legs. A leg is still the same
// one after its line is resized, though it's then cut into other stretches.
fn stitched_touches(strokes: [Stroke]) -> List<Touch> {
  stretches = stretches_of(strokes)
  legs = legs_under(stretches, strokes)
  var touches = List<Touch>(), seen = Set<Touch>()
  for (a, b) in stitched_pairs(stretches) {
    touch = Touch { first: legs[a], second: legs[b] }
    if seen.add(touch) { touches.push(touch) }
  }

  touches
}

// The leg that each stretch was cut from. One that begins where a leg ends is in a later leg.
fn legs_under(stretches: [Stretch], strokes: [Stroke]) -> List<Leg> {
  var legs = List<Leg>(), leg = Leg { line: 0, end: 0 }
  for stretch in stretches {
    if stretch.stroke != leg.line { leg = Leg { line: stretch.stroke, end: 0 } }
    points = strokes[leg.line].points
    while leg.end + 1 < points.size and points[leg.end] == stretch.segment.from { leg.end += 1 }
    legs.push(leg)
  }

  legs
}

// The strokes, with one carried on to meet the other wherever one of their touches has opened.
pub fn rejoined(strokes: [Stroke], touches: [Touch]) -> List<Stroke> {
  claim all_go_along(result, strokes)
  claim every touch in touches { are_joined(result, touch.first.line, touch.second.line) }

  var mended: List<Stroke> = strokes
  for i, touch in touches {
    // Mending one touch never opens one that was mended before.
    invariant every done in touches[..i] { are_joined(mended, done.first.line, done.second.line) }

    spec before = mended
    rejoin(edit mended, strokes, touch)
    prove every done in touches[..i] { are_joined(mended, done.first.line, done.second.line) } by {
      stay_joined(mended, before, done.first.line, done.second.line)
    }
  }

  mended
}

fn rejoin(edit mended: List<Stroke>, strokes: [Stroke], touch: Touch) {
  proved require all_go_along(mended, strokes)
  claim all_go_along(mended, strokes) and all_go_along(mended, old mended)
  claim are_joined(mended, touch.first.line, touch.second.line)

  (first, second) = (touch.first.in_strokes(strokes), touch.second.in_strokes(strokes))
  if still_touch(first, second) { return }

  // At least one of these is a point of its stroke. The end of a line is the best to carry on.
  (here, there) = first.closest_points(second)
  is_first = is_tip(strokes[touch.first.line], here)
    or ((here == first.from or here == first.to) and not is_tip(strokes[touch.second.line], there))
  (line, from, to) = if is_first {
    (touch.first.line, here, there)
  } else {
    (touch.second.line, there, here)
  }

  mended[line] = carried_on(mended[line], from, to)
  proof joined_if_carried_on(
    mended,
    strokes,
    line,
    to,
    if is_first { touch.second } else { touch.first },
  )
}

// This measures the very segments that will be stitched, since rounding decides a touch that's
// just as wide as the bleed.
fn still_touch(first: Segment, second: Segment) -> Bool {
  claim if result {
    first.comes_within(second, first.radius + second.radius + widest_gap)
  }

  others = parts_of(second).filter(part => touching_box(part).overlaps(touching_box(first)))
  for part in parts_of(first) {
    for other in others {
      if not are_touching(part, other) { continue }
      proof within_if_parts_touch(first, second, part, other)
      return true
    }
  }

  false
}

fn is_tip(stroke: Stroke, point: Point) -> Bool {
  stroke.points.first() == point or stroke.points.last() == point
}

// From anywhere but an end, the line goes there and back. So it keeps every leg that it had.
fn carried_on(stroke: Stroke, from: Point, to: Point) -> Stroke {
  claim result.points.has(to) and goes_along(result, stroke)

  points = stroke.points
  if points.last() == from { return Stroke { ..stroke, points: points + [to] } }
  at = points.find(from) else panic("a line is carried on from one of its points")
  if at == 0 { return Stroke { ..stroke, points: [to] + points } }
  Stroke { ..stroke, points: points[..at + 1] + [to] + points[at..] }
}
