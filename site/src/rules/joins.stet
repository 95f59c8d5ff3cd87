// Keeps lines joined when they're resized or turned. Lines that cross go on crossing by themselves.
// But ink keeps its width, so where only the ink touched, a gap may open.
import ./contacts { Stretch, bleed, stitched_pairs, touching_box }
import ./doodle { Stroke, parts_of }
import ./point { Point }
import ./segment { Segment }

// The straight part of a line that ends at its point number `end`.
pub data Leg { line: Size, end: Size }

// Two legs that a stitch holds together. They may be parts of one line.
pub data Touch { first: Leg, second: Leg }

fn Leg.in_strokes(self, strokes: [Stroke]) -> Segment {
  stroke = strokes[@line]
  Segment {
    from: stroke.points[max(@end - 1, 0)],
    to: stroke.points[@end],
    radius: stroke.nib.radius,
  }
}

pub fn find_touches(strokes: [Stroke]) -> List<Touch> {
  var stretches = List<Stretch>(), legs = List<Leg>()
  for line, stroke in strokes {
    is_dot = stroke.points.all(point => point == stroke.points[0])
    for end in 0..stroke.points.size {
      leg = Leg { line, end }
      whole = leg.in_strokes(strokes)
      if whole.from == whole.to and not (is_dot and end == 0) { continue }
      for segment in parts_of(whole) {
        stretches.push(Stretch { segment, stroke: line })
        legs.push(leg)
      }
    }
  }

  var touches = List<Touch>(), seen = Set<Touch>()
  for (a, b) in stitched_pairs(stretches) {
    touch = Touch { first: legs[a], second: legs[b] }
    if seen.add(touch) { touches.push(touch) }
  }

  touches
}

// The strokes, with one carried on to meet the other wherever one of their touches has opened.
pub fn rejoined(strokes: [Stroke], touches: [Touch]) -> List<Stroke> {
  var mended: List<Stroke> = strokes
  for touch in touches {
    (first, second) = (touch.first.in_strokes(strokes), touch.second.in_strokes(strokes))
    if still_touch(first, second) { continue }
    (here, there) = first.closest_points(second)

    // At least one of those is a point of its stroke. The end of a line is the best to carry on.
    if is_tip(strokes[touch.first.line], here)
        or ((here == first.from or here == first.to)
          and not is_tip(strokes[touch.second.line], there)) {
      mended[touch.first.line] = carried_on(mended[touch.first.line], here, there)
    } else {
      mended[touch.second.line] = carried_on(mended[touch.second.line], there, here)
    }
  }

  mended
}

// This measures the very segments that will be stitched, since rounding decides a touch that's
// just as wide as the bleed.
fn still_touch(first: Segment, second: Segment) -> Bool {
  others = parts_of(second).filter(part => touching_box(part).overlaps(touching_box(first)))
  parts_of(first).any(part => {
    others.any(other => part.crossing(other) is not none or part.gap(other) <= bleed)
  })
}

fn is_tip(stroke: Stroke, point: Point) -> Bool {
  stroke.points.first() == point or stroke.points.last() == point
}

// From anywhere but an end, the line goes there and back. So it keeps every leg that it had.
fn carried_on(stroke: Stroke, from: Point, to: Point) -> Stroke {
  points = stroke.points
  if points.last() == from { return Stroke { ..stroke, points: points + [to] } }
  at = points.find(from) else panic("a line is carried on from one of its points")
  if at == 0 { return Stroke { ..stroke, points: [to] + points } }
  Stroke { ..stroke, points: points[..at + 1] + [to] + points[at..] }
}
