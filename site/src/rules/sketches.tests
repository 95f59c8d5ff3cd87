// Strokes for tests, both written out and generated.
import random { Rng }
import ./doodle { Doodle, Nib, Stroke }
import ./pens { Pen }
import ./picture { Picture }
import ./point { Point, pixel }
import ./vector { Vector }

pub fn at(x: Int, y: Int) -> Point { Point { x: x * pixel, y: y * pixel } }

// A stroke through positions that are given in pixels.
pub fn line(corners: [(Int, Int)], pen: Pen = :shiver, nib: Nib = :medium) -> Stroke {
  Stroke { pen, color: :ink, nib, points: corners.map(((x, y)) => at(x, y)) }
}

pub fn square(left: Int, top: Int, size: Int, pen: Pen = :shiver) -> Stroke {
  (right, bottom) = (left + size, top + size)
  line([(left, top), (right, top), (right, bottom), (left, bottom), (left, top)], pen: pen)
}

// A picture with no colors.
pub fn drawn(strokes: [Stroke]) -> Picture { Picture(Doodle { strokes }) }

// A step of one pixel.
pub fn toward(angle: F64) -> Vector { Vector { x: angle.cos(), y: angle.sin() } }

// A stroke in any pen.
pub fn stroke_through(edit dice: Rng, points: [Point], nib: Nib) -> Stroke {
  Stroke { pen: Pen.all[dice.below(4)], color: :ink, nib, points }
}

pub type Place = Int where 0 <= it <= 12
pub type Corners = List<(Place, Place)> where it.size <= 4
pub data Scrawl { pen: Pen, nib: Nib, start: (Place, Place), corners: Corners }

// Corners are few and on a grid, so generated strokes often retrace each other or meet exactly. The
// spacing decides whether they're all within a rounding error, within a pen's width, or far apart.
pub table Spacing | size: Int {
  microscopic     | 1
  tight           | 23
  snug            | 79
  roomy           | 170
}

pub data Sketch { spacing: Spacing, scrawls: List<Scrawl> } where scrawls.size <= 6

pub fn Sketch.place(self, x: Int, y: Int) -> Point {
  Point { x: 1000 + x * @spacing.size, y: 1000 + y * @spacing.size }
}

pub fn Sketch.strokes(self) -> List<Stroke> {
  @scrawls.map(scrawl => {
    points = ([scrawl.start] + scrawl.corners).map(((x, y)) => @place(x, y))
    Stroke { pen: scrawl.pen, color: :ink, nib: scrawl.nib, points }
  })
}

// Whether the ink along two runs of points comes within `slack`. It shares no code with the page:
// it tries every two segments, in floating point.
pub fn ink_touches(a: [Point], a_nib: Nib, b: [Point], b_nib: Nib, slack: F64 = 0.0) -> Bool {
  distance_between(a, b) <= F64(a_nib.radius + b_nib.radius) + slack
}

pub fn distance_between(a: [Point], b: [Point]) -> F64 {
  var least = 1e9
  for i in 0..a.size {
    for j in 0..b.size {
      (p, q, r, s) = (a[max(i - 1, 0)], a[i], b[max(j - 1, 0)], b[j])
      if turn(p, q, r) * turn(p, q, s) < 0 and turn(r, s, p) * turn(r, s, q) < 0 { return 0.0 }
      least = min(least, min(reach(p, r, s), reach(q, r, s)))
      least = min(least, min(reach(r, p, q), reach(s, p, q)))
    }
  }

  least
}

fn turn(a: Point, b: Point, c: Point) -> Int {
  ((b.x - a.x) * (c.y - a.y) - (b.y - a.y) * (c.x - a.x)).sign()
}

fn reach(point: Point, from: Point, to: Point) -> F64 {
  (x, y) = (F64(point.x - from.x), F64(point.y - from.y))
  (dx, dy) = (F64(to.x - from.x), F64(to.y - from.y))
  along = if from == to { 0.0 } else { ((x * dx + y * dy) / (dx * dx + dy * dy)).clamp(0.0, 1.0) }
  (x - along * dx).hypot(y - along * dy)
}
