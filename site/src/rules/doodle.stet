// What the doodler drew, at rest. Everything else is worked out from this.
import json { Json }
import ./bounds { Bounds }
import ./colors { Color }
import ./exact { Fraction }
import ./pens { Pen }
import ./point { Point, pixel }
import ./segment { Segment, rounds_to_its_ends }

part proofs/doodle

pub const sheet_size = 640 * pixel
pub const sheet = Bounds { left: 0, top: 0, right: sheet_size, bottom: sheet_size }

// A line bends only where its segments meet, so none may be longer than this.
pub const longest_segment = 6 * pixel

pub table Nib | label: Str | radius: u16 {
  fine        | "Fine"     | 15
  medium      | "Medium"   | 30
  bold        | "Bold"     | 65
}

pub Nib is Json

pub type Course = List<Point> where not it.is_empty() and it.all(point => sheet.has(point))

pub data Stroke { pen: Pen, color: Color, nib: Nib, points: Course }
pub Stroke is Json

// The straight part that ends at one of the stroke's points. The first is only a dot.
pub spec fn Stroke.leg(self, i: Int) -> Segment {
  require 0 <= i < @points.size

  Segment { from: @points[max(i - 1, 0)], to: @points[i], radius: @nib.radius }
}

// Whether the segment is a part of one of the stroke's legs, with its ends rounded.
pub spec fn Stroke.includes(self, segment: Segment) -> Bool {
  opaque

  any i in 0..@points.size {
    @leg(i).rounds_to(segment.from) and @leg(i).rounds_to(segment.to)
  }
}

// Whether every place on the leg is within a tenth of a pixel of one of the segments.
pub spec fn covers(segments: [Segment], leg: Segment) -> Bool {
  opaque

  every along: Fraction {
    any segment in segments { segment.comes_near(leg.at(along), 1) }
  }
}

pub spec fn is_unbroken(segments: [Segment]) -> Bool {
  every i in 1..segments.size { segments[i - 1].to == segments[i].from }
}

// The stroke from end to end, in short segments. A dot is one segment of no length.
pub fn Stroke.segments(self) -> List<Segment> {
  claim not result.is_empty() and is_unbroken(result)
  claim every segment in result { segment.radius == @nib.radius and @includes(segment) }
  claim every i in 0..@points.size { covers(result, @leg(i)) }

  radius = @nib.radius
  var segments = List<Segment>(), from = @points[0]
  for i, to in @points {
    invariant from == @points[max(i - 1, 0)] and is_unbroken(segments)
    invariant if segments.last() is some(last) { last.to == from }
    invariant every done in 0..i {
      if segments.is_empty() {
        @leg(done) == Segment { from, to: from, radius }
      } else {
        covers(segments, @leg(done))
      }
    }

    if to != from {
      parts = cut_up(Segment { from, to, radius })
      segments.extend(parts)
      proof covers_dots(parts, parts[0], Segment { from, to: from, radius })
    } else {
      proof if not segments.is_empty() {
        covers_dots(segments, segments[segments.size - 1], @leg(i))
      }
    }

    from = to
  }

  if segments.is_empty() {
    dot = Segment { from, to: from, radius }
    proof rounds_to_its_ends(dot)
    segments.push(dot)
    proof covers_dots(segments, dot, dot)
  }

  segments
}

// The segments that `Stroke.segments` makes of one leg.
pub fn parts_of(leg: Segment) -> List<Segment> {
  claim every part in result {
    part.radius == leg.radius and leg.rounds_to(part.from) and leg.rounds_to(part.to)
  }

  proof rounds_to_its_ends(leg)
  if leg.from == leg.to { [leg] } else { cut_up(leg) }
}

fn cut_up(leg: Segment) -> List<Segment> {
  proved require leg.from != leg.to
  claim is_unbroken(result) and covers(result, leg)
  claim result.size > 0 and result[0].from == leg.from and result[result.size - 1].to == leg.to
  claim every segment in result {
    segment.radius == leg.radius and leg.rounds_to(segment.from) and leg.rounds_to(segment.to)
  }

  count = leg.from.distance(leg.to).ceil_div(longest_segment)
  parts = List.filled_by(count, i => {
    Segment {
      ..leg,
      from: leg.from.toward(leg.to, i, count),
      to: leg.from.toward(leg.to, i + 1, count),
    }
  })

  proof even_parts_cover(leg, parts)
  parts
}

// Color that was poured at a point when there were `stroke_count` strokes. With no color, it wipes
// the area clean.
pub data Fill { at: Point, color: Color?, stroke_count: Size } where sheet.has(at)
pub Fill is Json

pub data Doodle { strokes: List<Stroke> = [], fills: List<Fill> = [] }
  where fills.all(fill => fill.stroke_count <= strokes.size)

pub Doodle is Json

pub fn nearest_on_sheet(point: Point) -> Point {
  claim sheet.has(result)

  Point { x: point.x.clamp(0, sheet_size), y: point.y.clamp(0, sheet_size) }
}
