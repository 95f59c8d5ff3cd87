// What the doodler drew, at rest. Everything else is worked out from this.
import json { Json }
import ./bounds { Bounds }
import ./colors { Color }
import ./pens { Pen }
import ./point { Point, pixel }
import ./segment { Segment }

pub const sheet_size = 640 * pixel
pub const sheet = Bounds { left: 0, top: 0, right: sheet_size, bottom: sheet_size }

// A line bends only where its segments meet, so none may be longer than this.
pub const longest_segment = 6 * pixel

pub table Nib | label: Str | radius: u16 {
  fine        | "Fine"     | 15
  medium      | "Medium"   | 30
  bold        | "Bold"     | 65
}

pub Nib is Json

pub type Course = List<Point> where not it.is_empty() and it.all(point => sheet.has(point))

pub data Stroke { pen: Pen, color: Color, nib: Nib, points: Course }
pub Stroke is Json

// The stroke from end to end, in short segments. A dot is one segment of no length.
pub fn Stroke.segments(self) -> List<Segment> {
  claim every segment in result { segment.radius == @nib.radius }

  radius = @nib.radius
  var segments = List<Segment>(), from = @points[0]
  for goal in @points {
    start = from
    if goal == start { continue }
    count = start.distance(goal).ceil_div(longest_segment)
    for part in 1..=count {
      to = start.toward(goal, part, count)
      segments.push(Segment { from, to, radius })
      from = to
    }
  }

  if segments.is_empty() { segments.push(Segment { from, to: from, radius }) }
  segments
}

// Color that was poured at a point when there were `stroke_count` strokes. With no color, it wipes
// the area clean.
pub data Fill { at: Point, color: Color?, stroke_count: Size } where sheet.has(at)
pub Fill is Json

pub data Doodle { strokes: List<Stroke> = [], fills: List<Fill> = [] }
  where fills.all(fill => fill.stroke_count <= strokes.size)

pub Doodle is Json

pub fn nearest_on_sheet(point: Point) -> Point {
  claim sheet.has(result)

  Point { x: point.x.clamp(0, sheet_size), y: point.y.clamp(0, sheet_size) }
}
