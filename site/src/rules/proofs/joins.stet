// Why lines that are carried on stay joined: no step of a line is ever lost, so a touch that's been
// seen to or made stays as it is.
part of joins

import ../exact { Fraction, exactly, rounding_is_short, within_by_way_of, within_if_same }
import ../promises { within_if_both_are_near }
import ../segment { near_all_along, rounds_to_its_ends, within_if_farther }

spec fn has_step(points: [Point], from: Point, to: Point) -> Bool {
  any i in 1..points.size { points[i - 1] == from and points[i] == to }
}

// Whether a line has every point and every step of another, and the same pen, color and width.
pub spec fn goes_along(longer: Stroke, stroke: Stroke) -> Bool {
  opaque

  longer.pen == stroke.pen
    and longer.color == stroke.color
    and longer.nib == stroke.nib
    and (every point in stroke.points { longer.points.has(point) })
    and every i in 1..stroke.points.size {
      has_step(longer.points, stroke.points[i - 1], stroke.points[i])
    }
}

pub spec fn are_joined(strokes: [Stroke], a: Int, b: Int) -> Bool {
  0 <= a < strokes.size
    and 0 <= b < strokes.size
    and come_within(
      strokes[a],
      strokes[b],
      strokes[a].nib.radius + strokes[b].nib.radius + widest_gap,
    )
}

proof fn near_if_rounded(segment: Segment, point: Point) {
  require segment.rounds_to(point)
  claim segment.comes_near(exactly(point), 1)

  prove every along: Fraction {
    if segment.at(along).rounds_to(point) { exactly(point).is_within(segment.at(along), 1) }
  } by {
    rounding_is_short(segment.at(along), point)
  }
}

proof fn within_if_both_round_to(a: Segment, b: Segment, point: Point, reach: Int) {
  require a.rounds_to(point), b.rounds_to(point), reach >= 2
  claim a.comes_within(b, reach)

  // Each is within a rounding of the point, so they're within two of each other.
  near_if_rounded(a, point)
  near_if_rounded(b, point)
  within_if_both_are_near(a, b, exactly(point), exactly(point), 0)
  within_if_farther(a, b, 2, reach)
}

proof fn within_if_parts_touch(a: Segment, b: Segment, part: Segment, other: Segment) {
  require a.rounds_to(part.from), a.rounds_to(part.to), part.radius == a.radius
  require b.rounds_to(other.from), b.rounds_to(other.to), other.radius == b.radius
  require part.comes_within(other, a.radius + b.radius + bleed + 3)
  claim a.comes_within(b, a.radius + b.radius + widest_gap)

  // The ends of each part are within a rounding of its leg, so all of it is. Once that's shown for
  // `a`, the prover sees it for `b`.
  near_if_rounded(a, part.from)
  near_if_rounded(a, part.to)
  reach = a.radius + b.radius + bleed + 3
  prove every here: Fraction {
    every there: Fraction {
      if part.at(here).is_within(other.at(there), reach) { a.comes_within(b, reach + 2) }
    }
  } by {
    near_all_along(a, part.from, part.to, here)
    within_if_both_are_near(a, b, part.at(here), other.at(there), reach)
  }
}

// A line that goes along another comes as near to anything.
proof fn within_if_longer(longer: Stroke, stroke: Stroke, i: Int, other: Segment, reach: Int) {
  require goes_along(longer, stroke), 0 <= i < stroke.points.size
  require stroke.leg(i).comes_within(other, reach)
  claim any j in 0..longer.points.size { longer.leg(j).comes_within(other, reach) }

  // Every leg but the first, which is only a dot, is a leg of the longer line too.
  if i > 0 { return }

  prove every j, point in longer.points {
    if point == stroke.points[0] { longer.leg(j).comes_within(other, reach) }
  } by {
    within_if_its_end_is(longer.leg(j), stroke.leg(0), other, reach)
  }
}

proof fn within_if_its_end_is(leg: Segment, dot: Segment, other: Segment, reach: Int) {
  require dot.from == leg.to, dot.to == leg.to, dot.comes_within(other, reach)
  claim leg.comes_within(other, reach)

  end = leg.at(Fraction { part: 1, whole: 1 })
  prove every here: Fraction {
    every there: Fraction {
      if dot.at(here).is_within(other.at(there), reach) { end.is_within(other.at(there), reach) }
    }
  } by {
    within_if_same(end, dot.at(here))
    within_by_way_of(end, dot.at(here), other.at(there), 0, reach)
  }
}

proof fn come_within_if_longer(a: Stroke, b: Stroke, long_a: Stroke, long_b: Stroke, reach: Int) {
  require goes_along(long_a, a), goes_along(long_b, b), come_within(a, b, reach)
  claim come_within(long_a, long_b, reach)

  prove every i in 0..a.points.size {
    every j in 0..b.points.size {
      if a.leg(i).comes_within(b.leg(j), reach) { come_within(long_a, b, reach) }
    }
  } by {
    within_if_longer(long_a, a, i, b.leg(j), reach)
  }

  prove every i in 0..long_a.points.size {
    every j in 0..b.points.size {
      if long_a.leg(i).comes_within(b.leg(j), reach) { come_within(long_b, long_a, reach) }
    }
  } by {
    within_if_farther(long_a.leg(i), b.leg(j), reach, reach)
    within_if_longer(long_b, b, j, long_a.leg(i), reach)
  }
}

pub proof fn come_within_if_farther(a: Stroke, b: Stroke, reach: Int, more: Int) {
  require come_within(a, b, reach), reach <= more
  claim come_within(a, b, more) and come_within(b, a, more)

  prove every i in 0..a.points.size {
    every j in 0..b.points.size {
      if a.leg(i).comes_within(b.leg(j), reach) {
        a.leg(i).comes_within(b.leg(j), more) and b.leg(j).comes_within(a.leg(i), more)
      }
    }
  } by {
    within_if_farther(a.leg(i), b.leg(j), reach, more)
  }
}

pub spec fn all_go_along(longer: [Stroke], strokes: [Stroke]) -> Bool {
  longer.size == strokes.size and every i, stroke in strokes { goes_along(longer[i], stroke) }
}

proof fn stay_joined(longer: [Stroke], strokes: [Stroke], a: Int, b: Int) {
  require all_go_along(longer, strokes), are_joined(strokes, a, b)
  claim are_joined(longer, a, b)

  reach = strokes[a].nib.radius + strokes[b].nib.radius + widest_gap
  come_within_if_longer(strokes[a], strokes[b], longer[a], longer[b], reach)
}

// One line has a point on a leg that the other had before it was carried on.
proof fn joined_if_carried_on(
  longer: [Stroke],
  strokes: [Stroke],
  line: Int,
  point: Point,
  goal: Leg,
) {
  require all_go_along(longer, strokes), 0 <= line < strokes.size, longer[line].points.has(point)
  require goal.line < strokes.size, goal.end < strokes[goal.line].points.size
  require strokes[goal.line].leg(goal.end).rounds_to(point)
  claim are_joined(longer, line, goal.line) and are_joined(longer, goal.line, line)

  (a, b) = (longer[line], strokes[goal.line])
  reach = a.nib.radius + b.nib.radius + widest_gap
  prove every i, it in a.points {
    if it == point { a.leg(i).comes_within(b.leg(goal.end), reach) }
  } by {
    rounds_to_its_ends(a.leg(i))
    within_if_both_round_to(a.leg(i), b.leg(goal.end), point, reach)
  }

  come_within_if_longer(a, b, a, longer[goal.line], reach)
}

spec fn surely_touch(a: Segment, b: Segment) -> Bool {
  a.comes_within(b, a.radius + b.radius + sure_bleed)
}

spec fn has_touch(touches: [Touch], a: Int, b: Int) -> Bool {
  opaque

  any touch in touches { touch.first.line == a and touch.second.line == b }
}

proof fn touches_of_all_legs(touches: [Touch], strokes: [Stroke], legs: [Leg]) {
  require every leg in legs {
    leg.line < strokes.size and leg.end < strokes[leg.line].points.size
  }

  require every line, stroke in strokes {
    every end in 0..stroke.points.size { legs.has(Leg { line, end }) }
  }

  require every first in legs {
    every second in legs {
      if first.line < second.line
          and surely_touch(
            strokes[first.line].leg(first.end),
            strokes[second.line].leg(second.end),
          ) {
        has_touch(touches, first.line, second.line)
      }
    }
  }

  claim are_touches_of(touches, strokes)
}
