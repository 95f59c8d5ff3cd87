// The box around a selection, and what a drag does to it.
import ./bounds { Bounds }
import ./doodle { sheet_size }
import ./placement { Figure, Placement }
import ./point { Point, pixel }

// This leaves room for the widest line at the end of its leash.
const padding = 16 * pixel

// Even a dot in a corner of the sheet gets a box that a finger can land in.
const least_side = 48 * pixel
const margin = 12 * pixel

pub fn box_around(lines: Bounds) -> Bounds {
  (left, right) = widened(lines.left, lines.right)
  (top, bottom) = widened(lines.top, lines.bottom)
  Bounds { left, top, right, bottom }
}

fn widened(low: Int, high: Int) -> (Int, Int) {
  room = max(padding, (least_side - (high - low)) / 2)
  (min(low - room, sheet_size - margin - least_side), max(high + room, margin + least_side))
}

// The part of the box that a drag began on.
pub type Grip = inside

pub fn grip_at(lines: Bounds, point: Point) -> Grip? {
  if box_around(lines).has(point) { :inside } else { none }
}

pub fn dragged(figure: Figure, start: Placement, grip: Grip, from: Point, to: Point) -> Placement {
  match grip {
    :inside => figure.moved(start, to.minus(from))
  }
}
