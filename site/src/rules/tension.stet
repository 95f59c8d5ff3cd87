// Finds a compromise between the wishes of lines that touch, so that a seam bends as one line. The
// rig would keep it shut anyway, but only by calming the whole piece. Distances here are in pixels.
import ./leashes { rein_in }
import ./mesh { Mesh, Pull }
import ./point { Point, pixel }
import ./rig { Rig }
import ./seams { Pin }
import ./vector { Vector }

// A pin that's strained by more than `slack` is tugged back to `settled`, and the difference lets
// the tugging end. With three tenths of a pixel for rounding, `slack` is all that a pin gives.
const slack = 0.4
const settled = 0.15

// A large solid patch takes about a hundred.
const most_rounds = 400

// Lines that only cross are seldom tugged this far.
const long_tug = 2.0

// A pin, with the joints that it pulls on. At rest, `span` goes from its foot to its knot.
data Spring { joint: Size, from: Size, to: Size, along: F64, span: Vector, length: F64 }

pub type Tension { springs: List<Spring>, springs_at: List<List<Size>> }

pub fn Tension.new(rig: Rig) -> Tension {
  springs = rig.pins.map(pin => spring_of(rig, pin))
  var springs_at = List.filled(rig.web.knots.size, List<Size>())
  for i, spring in springs {
    for joint in [spring.joint, spring.from, spring.to] { springs_at[joint].push(i) }
  }

  Tension { springs, springs_at }
}

fn spring_of(rig: Rig, pin: Pin) -> Spring {
  Spring {
    joint: rig.joint(pin.knot),
    from: rig.joint(pin.from),
    to: rig.joint(pin.to),
    along: F64(pin.part) / F64(pin.whole),
    span: Vector.of(rig.web.knots[pin.knot].minus(pin.foot(rig.web.knots))),
    length: F64(pin.length) / F64(pixel),
  }
}

// Wishes that strain no pin, and are close to the ones given.
pub fn Tension.settle(self, rig: Rig, mesh: Mesh, wishes: [Point]) -> List<Point> {
  wished = List.filled_by(wishes.size, knot => Vector.of(rein_in(wishes[knot], rig.leash(knot))))
  var steps = copy wished
  @relax(rig, edit steps)

  // A line that's tugged far carries along the connected lines that are near it. Otherwise it could
  // be dragged across them, and let out the color in between.
  tugs = List
    .filled_by(steps.size, knot => Pull {
      knot,
      motion: steps[rig.joint(knot)] - wished[rig.joint(knot)],
    })
    .filter(tug => tug.motion.length() > long_tug)
  if not tugs.is_empty() {
    for knot, motion in mesh.blend(tugs) {
      if steps[knot] == wished[knot] and motion != Vector {} {
        nudge(rig, knot, motion, edit steps)
      }
    }

    @relax(rig, edit steps)
  }

  steps.map(step => step.rounded())
}

// After the first round, a spring is looked at only if one of its joints has been tugged.
fn Tension.relax(self, rig: Rig, edit steps: List<Vector>) {
  var is_due = List.filled(@springs.size, true)
  for _ in 0..most_rounds {
    var tugged = Set<Size>()
    for i in 0..@springs.size {
      if not is_due[i] { continue }
      is_due[i] = false
      spring = @springs[i]
      if not spring.is_strained(steps) { continue }
      spring.tug(rig, edit steps)
      for joint in [spring.joint, spring.from, spring.to] { tugged.add(joint) }
    }

    if tugged.is_empty() { break }
    for joint in tugged {
      for i in @springs_at[joint] { is_due[i] = true }
    }
  }
}

// How much more its knot has moved than its foot.
fn Spring.slip(self, steps: [Vector]) -> Vector {
  steps[@joint] - steps[@from] * (1.0 - @along) - steps[@to] * @along
}

// It may be stretched, or squeezed, which would make a bar thinner. It's free to lean a little, so
// that a seam can turn, and lines that cross can scissor.
fn Spring.is_strained(self, steps: [Vector]) -> Bool {
  slip = @slip(steps)
  (@span + slip).length() > @length + slack or slip.dot(@span) < -slack * @length
}

fn Spring.tug(self, rig: Rig, edit steps: List<Vector>) {
  (slip, outward) = (@slip(steps), @span.direction())
  squeeze = max(-slip.dot(outward) - settled, 0.0)
  goal = (@span + slip + outward * squeeze).at_most(@length + settled)

  // This is the least motion of the three joints that gets it there.
  push = (goal - @span - slip) / (1.0 + (1.0 - @along) * (1.0 - @along) + @along * @along)
  nudge(rig, @joint, push, edit steps)
  nudge(rig, @from, push * (@along - 1.0), edit steps)
  nudge(rig, @to, push * -@along, edit steps)
}

// It stops a tenth short of the leash, so that it's still within it once it's rounded.
fn nudge(rig: Rig, joint: Size, push: Vector, edit steps: List<Vector>) {
  steps[joint] = (steps[joint] + push).at_most(F64(max(rig.leash(joint) - 1, 0)) / F64(pixel))
}
