// Where some lines have been put, counted from how they lay when they were selected.
import math { tau }
import ./bounds { Bounds }
import ./doodle { sheet }
import ./point { Point, pixel }

pub const least_size = 25
pub const most_size = 400
pub const size_step = 5
pub const turn_step = 5

pub type Percent = Int where least_size <= it <= most_size and it % size_step == 0

// Clockwise, as seen on the screen.
pub type Degrees = Int where -180 < it <= 180 and it % turn_step == 0

// The lines are flipped, resized and turned about their middle, and then shifted.
pub data Placement {
  is_flipped: Bool = false,
  percent: Percent = 100,
  degrees: Degrees = 0,
  shift: Point = Point { x: 0, y: 0 },
}

pub fn Placement.turned(self, steps: Int) -> Placement {
  Placement { ..self, degrees: 180 - (180 - @degrees - steps * turn_step).floor_mod(360) }
}

// The points of the lines, as they were selected. Their middle is that of this box.
pub type Figure { points: List<Point>, box: Bounds }

pub fn Figure.new(take points: List<Point>) -> Figure { Figure { box: bounds_of(points), points } }

fn bounds_of(points: [Point]) -> Bounds { Bounds.around(points) else panic("a figure has a point") }

// Sines and cosines are counted in millionths. They're then exact for a right angle, so that flips
// and quarter turns bend nothing.
const million = 1_000_000

const cosines: List<Int> = List.filled_by(360 / turn_step, steps => {
  cosine = (tau * F64(steps * turn_step) / 360.0).cos()
  (cosine * F64(million)).round().to_int_clamped(-million, million)
})

fn cosine(degrees: Int) -> Int { cosines[degrees.floor_mod(360) / turn_step] }

// Where a placement takes each of some points that go along with the figure.
pub fn Figure.carry(self, points: [Point], placement: Placement) -> List<Point> {
  claim result.size == points.size

  // A move squashes nothing.
  claim if placement == Placement { shift: placement.shift } {
    every i, point in points { result[i] == point.plus(placement.shift) }
  }

  (cos, sin) = (cosine(placement.degrees), cosine(90 - placement.degrees))

  // The middle may be between two whole positions, so this works in halves.
  middle = Point { x: @box.left + @box.right, y: @box.top + @box.bottom }
  whole = 100 * million
  points.map(point => {
    offset = point.plus(point).minus(middle)
    (x, y) = (if placement.is_flipped { -offset.x } else { offset.x }, offset.y)
    placement.shift.plus(Point {
      x: ((x * cos - y * sin) * placement.percent + (middle.x + 1) * whole).floor_div(2 * whole),
      y: ((x * sin + y * cos) * placement.percent + (middle.y + 1) * whole).floor_div(2 * whole),
    })
  })
}

pub fn Figure.middle(self, placement: Placement) -> Point {
  placement.shift.plus(Point { x: (@box.left + @box.right) / 2, y: (@box.top + @box.bottom) / 2 })
}

pub fn Figure.bounds(self, placement: Placement) -> Bounds { bounds_of(@carry(@points, placement)) }

pub fn Figure.fits(self, placement: Placement) -> Bool {
  @carry(@points, placement).all(point => sheet.has(point))
}

// It goes to a whole number of pixels from home, so that a hand can put it back exactly. Only the
// sheet's edge stops it between two.
pub fn Figure.moved(self, placement: Placement, step: Point) -> Placement {
  shift = Point { x: stepped(placement.shift.x, step.x), y: stepped(placement.shift.y, step.y) }
  @slid_onto_sheet(Placement { ..placement, shift })
}

fn stepped(shift: Int, step: Int) -> Int {
  if step.abs() < pixel / 2 { shift } else { (shift + step + pixel / 2).floor_div(pixel) * pixel }
}

fn Figure.slid_onto_sheet(self, placement: Placement) -> Placement {
  box = @bounds(placement)
  slide = Point {
    x: max(sheet.left - box.left, 0) + min(sheet.right - box.right, 0),
    y: max(sheet.top - box.top, 0) + min(sheet.bottom - box.bottom, 0),
  }

  Placement { ..placement, shift: placement.shift.plus(slide) }
}

// The size that's nearest to `percent`, of those that fit.
pub fn Figure.resized(self, placement: Placement, percent: Percent) -> Placement {
  var resized = Placement { ..placement, percent }
  while resized.percent > placement.percent and not @fits(resized) { resized.percent -= size_step }
  resized
}

// A figure that has been turned may reach farther on one side of its middle than on the other, so
// its mirror image may have to slide to fit.
pub fn Figure.flipped(self, placement: Placement) -> Placement {
  mirrored = placement.turned(-2 * placement.degrees / turn_step)
  @slid_onto_sheet(Placement { ..mirrored, is_flipped: not placement.is_flipped })
}
