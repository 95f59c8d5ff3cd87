// The box around a selection, and what a drag does to it.
import math { tau }
import ./bounds { Bounds }
import ./doodle { sheet, sheet_size }
import ./placement { Figure, Percent, Placement, least_size, most_size, size_step, turn_step }
import ./point { Point, pixel }
import ./vector { Vector }

// This leaves room for the widest line at the end of its leash.
const padding = 16 * pixel

// Even a dot in a corner of the sheet gets a box that a finger can land in.
const least_side = 48 * pixel
const margin = 12 * pixel

pub fn box_around(lines: Bounds) -> Bounds {
  (left, right) = widened(lines.left, lines.right)
  (top, bottom) = widened(lines.top, lines.bottom)
  Bounds { left, top, right, bottom }
}

fn widened(low: Int, high: Int) -> (Int, Int) {
  room = max(padding, (least_side - (high - low)) / 2)
  (min(low - room, sheet_size - margin - least_side), max(high + room, margin + least_side))
}

// The part of the box that a drag began on.
pub type Grip = inside | corner(is_right: Bool, is_low: Bool) | turner

pub data Handle { grip: Grip, at: Point }

const stalk = 32 * pixel

// They're always on the sheet. The turner is above the box if there's room, or else below it, or
// else in it.
pub fn handles_of(box: Bounds) -> List<Handle> {
  within = sheet.grown(-margin)
  var handles = List<Handle>()
  for is_right in [false, true] {
    for is_low in [false, true] {
      at = within.nearest_to(corner_of(box, is_right, is_low))
      handles.push(Handle { grip: :corner(is_right, is_low), at })
    }
  }

  y = [box.top - stalk, box.bottom + stalk].first_where(it => within.top <= it <= within.bottom)
  at = Point { x: (box.left + box.right) / 2, y: y else box.top + stalk }
  handles + [Handle { grip: :turner, at: within.nearest_to(at) }]
}

fn corner_of(box: Bounds, is_right: Bool, is_low: Bool) -> Point {
  Point {
    x: if is_right { box.right } else { box.left },
    y: if is_low { box.bottom } else { box.top },
  }
}

// A handle is caught from as far as `reach`, but leaves most of even a small box for moving.
pub fn grip_at(lines: Bounds, point: Point, reach: Int) -> Grip? {
  box = box_around(lines)
  most = if box.has(point) { min(reach, min(box.width(), box.height()) / 4) } else { reach }
  if handles_of(box).min_by(it => it.at.distance(point)) is some(nearest)
      and nearest.at.distance(point) <= most {
    return nearest.grip
  }

  if box.has(point) { :inside } else { none }
}

// A turn may not fit on the sheet. It's shown all the same, and refused when it's let go.
pub fn dragged(figure: Figure, start: Placement, grip: Grip, from: Point, to: Point) -> Placement {
  middle = figure.middle(start)
  match grip {
    :inside => figure.moved(start, to.minus(from))
    :corner(is_right, is_low) => {
      arm = corner_of(figure.bounds(start), is_right, is_low).minus(middle)
      figure.resized(start, size_after(start.percent, Vector.of(arm), Vector.of(to.minus(from))))
    }
    :turner => {
      (before, after) = (from.minus(middle), to.minus(middle))
      turns = F64(before.cross(after)).atan2(F64(before.dot(after))) / tau
      start.turned((turns * F64(360 / turn_step)).round().to_int_clamped(-360, 360))
    }
  }
}

// With a shorter arm, a hand couldn't stop on each size.
const least_arm = 40.0

// The size at which the corner at the end of `arm` keeps up with a pull.
fn size_after(percent: Percent, arm: Vector, pull: Vector) -> Percent {
  full_arm = max(arm.length() * 100.0 / F64(percent), least_arm)
  size = F64(percent) + 100.0 * pull.dot(arm.direction()) / full_arm
  (size / F64(size_step)).round().to_int_clamped(least_size / size_step, most_size / size_step)
    * size_step
}
