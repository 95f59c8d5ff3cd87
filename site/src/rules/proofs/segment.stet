// Why four measurements, one from each end, find the distance between two segments.
part of segment

import ../exact {
  is_short, mix, within_all_along, measures_after_rounding, product_signs, short_when_added,
  short_when_scaled, square_sign, squares_keep_order, squared_distance, within_both_ways,
  within_by_way_of, rounding_is_short,
}

// Where a perpendicular from the point lands, or else the nearer end.
spec fn Segment.foot_of(self, point: Point) -> Fraction {
  whole = squared_distance(@from, @to)
  if whole <= 0 { return Fraction { part: 0, whole: 1 } }
  along = (point.x - @from.x) * (@to.x - @from.x) + (point.y - @from.y) * (@to.y - @from.y)
  Fraction { part: min(max(along, 0), whole), whole }
}

// Pythagoras, for a point at (x, y) and a line from the origin to (u, v).
proof fn foot_is_short(
  x: Int,
  y: Int,
  u: Int,
  v: Int,
  foot: Fraction,
  other: Fraction,
  reach: Int,
) {
  require foot.whole == u * u + v * v, foot.part == min(max(x * u + y * v, 0), foot.whole)
  require is_short(
    x * other.whole - u * other.part,
    y * other.whole - v * other.part,
    reach * other.whole,
  )
  claim is_short(x * foot.whole - u * foot.part, y * foot.whole - v * foot.part, reach * foot.whole)

  beyond = other.part * foot.whole - foot.part * other.whole
  overhang = foot.part - x * u - y * v
  prove beyond * overhang >= 0
  square_sign(beyond)
  product_signs(other.whole, beyond * overhang)
  product_signs(foot.whole, beyond * beyond + 2 * other.whole * beyond * overhang)
  short_when_scaled(
    x * other.whole - u * other.part,
    y * other.whole - v * other.part,
    reach * other.whole,
    foot.whole,
  )
  short_when_scaled(
    x * foot.whole - u * foot.part,
    y * foot.whole - v * foot.part,
    reach * foot.whole,
    other.whole,
  )
}

proof fn foot_is_nearest(segment: Segment, point: Point, along: Fraction, reach: Int) {
  require exactly(point).is_within(segment.at(along), reach)
  claim exactly(point).is_within(segment.at(segment.foot_of(point)), reach)

  foot = segment.foot_of(point)
  (x, y) = (point.x - segment.from.x, point.y - segment.from.y)
  (u, v) = (segment.to.x - segment.from.x, segment.to.y - segment.from.y)
  unfold exactly(point).is_within(segment.at(along), reach)
  unfold exactly(point).is_within(segment.at(foot), reach)
  square_sign(u)
  square_sign(v)
  if u == 0 and v == 0 {
    short_when_scaled(x, y, reach, along.whole)
  } else {
    foot_is_short(x, y, u, v, foot, along, reach)
  }
}

proof fn foot_measures_least(segment: Segment, point: Point, closest: Point) {
  require segment.at(segment.foot_of(point)).rounds_to(closest)
  claim every reach: Size {
    if segment.comes_near(exactly(point), reach) { measures_within(point, closest, reach) }
  } by {
    prove every along: Fraction {
      if exactly(point).is_within(segment.at(along), reach) {
        measures_within(point, closest, reach)
      }
    } by {
      foot_is_nearest(segment, point, along, reach)
      measures_after_rounding(point, segment.at(segment.foot_of(point)), closest, reach)
    }
  }
}

// A place on each of two lines, `here / whole` and `there / whole` of the way along. They may be
// past the ends. With a `whole` of 0, it's a way to slide both places along.
spec data Pairing { here: Int, there: Int, whole: Int }

spec fn Pairing.is_on_both(self) -> Bool {
  0 <= @here <= @whole and 0 <= @there <= @whole and @whole > 0
}

spec fn Pairing.is_clear_of_ends(self) -> Bool { 0 < @here < @whole and 0 < @there < @whole }

spec fn Pairing.x(self, a: Segment, b: Segment) -> Int {
  (a.from.x - b.from.x) * @whole + (a.to.x - a.from.x) * @here - (b.to.x - b.from.x) * @there
}

spec fn Pairing.y(self, a: Segment, b: Segment) -> Int {
  (a.from.y - b.from.y) * @whole + (a.to.y - a.from.y) * @here - (b.to.y - b.from.y) * @there
}

spec fn Pairing.is_close(self, a: Segment, b: Segment, reach: Int) -> Bool {
  opaque

  is_short(@x(a, b), @y(a, b), reach * @whole)
}

spec fn mixed(one: Pairing, weight: Int, other: Pairing, other_weight: Int) -> Pairing {
  Pairing {
    here: one.here * weight + other.here * other_weight,
    there: one.there * weight + other.there * other_weight,
    whole: one.whole * weight + other.whole * other_weight,
  }
}

proof fn close_when_mixed(
  a: Segment,
  b: Segment,
  reach: Int,
  one: Pairing,
  weight: Int,
  other: Pairing,
  other_weight: Int,
) {
  require one.is_close(a, b, reach), other.is_close(a, b, reach), weight >= 0, other_weight >= 0
  claim mixed(one, weight, other, other_weight).is_close(a, b, reach)

  short_when_added(
    one.x(a, b) * weight,
    one.y(a, b) * weight,
    reach * one.whole * weight,
    other.x(a, b) * other_weight,
    other.y(a, b) * other_weight,
    reach * other.whole * other_weight,
  )
}

spec fn an_end_is_near(a: Segment, b: Segment, reach: Int) -> Bool {
  b.comes_near(exactly(a.from), reach)
    or b.comes_near(exactly(a.to), reach)
    or a.comes_near(exactly(b.from), reach)
    or a.comes_near(exactly(b.to), reach)
}

proof fn close_at_an_end(a: Segment, b: Segment, reach: Int, pairing: Pairing) {
  require pairing.is_close(a, b, reach), pairing.is_on_both(), not pairing.is_clear_of_ends()
  claim an_end_is_near(a, b, reach)

  on_a = a.at(Fraction { part: pairing.here, whole: pairing.whole })
  on_b = b.at(Fraction { part: pairing.there, whole: pairing.whole })
  if pairing.here == 0 or pairing.here == pairing.whole {
    end = exactly(if pairing.here == 0 { a.from } else { a.to })
    prove end.is_within(on_b, reach)
  } else {
    end = exactly(if pairing.there == 0 { b.from } else { b.to })
    within_both_ways(on_a, end, reach)
  }
}

// How far a pairing is inside each of the four ends.
spec fn Pairing.room(self, end: Int) -> Int {
  match end {
    0 => @here
    1 => @there
    2 => @whole - @here
    else => @whole - @there
  }
}

// Going from `start` toward `goal`, the places stay close, and one of them reaches an end. Each
// call pulls the goal back inside one more end.
proof fn slides_to_an_end(
  a: Segment,
  b: Segment,
  reach: Int,
  start: Pairing,
  goal: Pairing,
  end: Int,
) {
  require start.is_close(a, b, reach), start.is_on_both()
  require goal.is_close(a, b, reach), not goal.is_clear_of_ends()
  require goal.whole > 0 or (goal.whole == 0 and (goal.here != 0 or goal.there != 0))
  require 0 <= end <= 4
  require end < 1 or goal.room(0) >= 0, end < 2 or goal.room(1) >= 0
  require end < 3 or goal.room(2) >= 0, end < 4 or goal.room(3) >= 0
  decreases 4 - end
  claim an_end_is_near(a, b, reach)

  if end == 4 {
    close_at_an_end(a, b, reach, goal)
    return
  }

  if goal.room(end) >= 0 {
    slides_to_an_end(a, b, reach, start, goal, end + 1)
    return
  }

  (past, left) = (-goal.room(end), start.room(end))
  close_when_mixed(a, b, reach, start, past, goal, left)
  slides_to_an_end(a, b, reach, start, mixed(start, past, goal, left), end + 1)
}

// Where the two lines would meet if they went on, or a way to slide along them if they're parallel.
spec fn meeting(a: Segment, b: Segment) -> Pairing {
  whole = b.offside(a.from) - b.offside(a.to)
  if whole > 0 {
    return Pairing { here: b.offside(a.from), there: -a.offside(b.from), whole }
  }

  if whole < 0 {
    return Pairing { here: -b.offside(a.from), there: a.offside(b.from), whole: -whole }
  }

  if a.to.x != a.from.x {
    return Pairing { here: b.to.x - b.from.x, there: a.to.x - a.from.x, whole: 0 }
  }

  if a.to.y != a.from.y {
    return Pairing { here: b.to.y - b.from.y, there: a.to.y - a.from.y, whole: 0 }
  }

  Pairing { here: 1, there: 0, whole: 0 }
}

proof fn meeting_is_exact(a: Segment, b: Segment) {
  claim meeting(a, b).x(a, b) == 0 and meeting(a, b).y(a, b) == 0
  claim meeting(a, b).is_clear_of_ends() == a.crosses(b)
}

proof fn close_if_within(a: Segment, b: Segment, here: Fraction, there: Fraction, reach: Int) {
  require not a.crosses(b), a.at(here).is_within(b.at(there), reach), reach >= 0
  claim an_end_is_near(a, b, reach)

  start = Pairing {
    here: here.part * there.whole,
    there: there.part * here.whole,
    whole: here.whole * there.whole,
  }

  meeting_is_exact(a, b)

  slides_to_an_end(a, b, reach, start, meeting(a, b), 0)
}

// Two segments that don't cross are closest at an end of one of them.
proof fn closest_at_an_end(a: Segment, b: Segment, reach: Size) {
  require not a.crosses(b), a.comes_within(b, reach)
  claim an_end_is_near(a, b, reach)

  prove every here: Fraction {
    every there: Fraction {
      if a.at(here).is_within(b.at(there), reach) { an_end_is_near(a, b, reach) }
    }
  } by {
    close_if_within(a, b, here, there, reach)
  }
}

pub proof fn rounds_to_its_ends(segment: Segment) {
  claim segment.rounds_to(segment.from) and segment.rounds_to(segment.to)

  prove segment.at(Fraction { part: 0, whole: 1 }).rounds_to(segment.from)
  prove segment.at(Fraction { part: 1, whole: 1 }).rounds_to(segment.to)
}

pub proof fn within_if_farther(a: Segment, b: Segment, reach: Int, more: Int) {
  require a.comes_within(b, reach), reach <= more
  claim a.comes_within(b, more) and b.comes_within(a, more)

  prove every here: Fraction {
    every there: Fraction {
      if a.at(here).is_within(b.at(there), reach) {
        a.at(here).is_within(b.at(there), more) and b.at(there).is_within(a.at(here), more)
      }
    }
  } by {
    within_by_way_of(a.at(here), b.at(there), b.at(there), reach, more - reach)
  }
}

proof fn within_if_measured(a: Segment, b: Segment, on_a: Point, on_b: Point, reach: Int) {
  require a.rounds_to(on_a), b.rounds_to(on_b), measures_within(on_a, on_b, reach)
  claim a.comes_within(b, reach + 3)

  prove exactly(on_a).is_within(exactly(on_b), reach + 1)
  prove every here: Fraction {
    every there: Fraction {
      if a.at(here).rounds_to(on_a) and b.at(there).rounds_to(on_b) {
        a.at(here).is_within(b.at(there), reach + 3)
      }
    }
  } by {
    rounding_is_short(a.at(here), on_a)
    rounding_is_short(b.at(there), on_b)
    within_by_way_of(a.at(here), exactly(on_b), b.at(there), reach + 2, 1)
  }
}

proof fn crossing_is_on_both(a: Segment, b: Segment, point: Point) {
  require a.crosses(b)
  require are_opposite(b.offside(a.from), b.offside(a.to))
  require a.at(Fraction {
    part: b.offside(a.from).abs(),
    whole: b.offside(a.from).abs() + b.offside(a.to).abs(),
  }).rounds_to(point)

  claim a.rounds_to(point) and b.rounds_to(point)

  meeting_is_exact(a, b)
  pairing = meeting(a, b)
  prove a.at(Fraction { part: pairing.here, whole: pairing.whole }).rounds_to(point)
  prove b.at(Fraction { part: pairing.there, whole: pairing.whole }).rounds_to(point)
}

// The test that `passes_through` makes.
spec fn Segment.meets_square(self, point: Point) -> Bool {
  (x, y, offside) = (@to.x - @from.x, @to.y - @from.y, 2 * @offside(point))
  @bounds().has(point) and (offside.abs() < x.abs() + y.abs() or offside == x - y)
}

// For a line that goes (x, y), and a rounding that moves a place on it by (u, v) / (2 * whole).
proof fn rounding_stays_beside(x: Int, y: Int, u: Int, v: Int, whole: Int, offside: Int) {
  require -whole < u <= whole, -whole < v <= whole, offside * whole == x * v - y * u
  claim offside.abs() < x.abs() + y.abs() or offside == x - y
}

proof fn rounding_stays_between(from: Int, to: Int, along: Fraction, rounded: Int) {
  require -along.whole
    < 2 * ((rounded - from) * along.whole - (to - from) * along.part)
    <= along.whole
  claim min(from, to) <= rounded <= max(from, to)
}

pub proof fn rounded_is_in_square(segment: Segment, point: Point) {
  require segment.rounds_to(point)
  claim segment.meets_square(point)

  prove every along: Fraction {
    if segment.at(along).rounds_to(point) { segment.meets_square(point) }
  } by {
    rounding_stays_between(segment.from.x, segment.to.x, along, point.x)
    rounding_stays_between(segment.from.y, segment.to.y, along, point.y)
    rounding_stays_beside(
      segment.to.x - segment.from.x,
      segment.to.y - segment.from.y,
      2 * (point.x * along.whole - segment.at(along).x),
      2 * (point.y * along.whole - segment.at(along).y),
      along.whole,
      2 * segment.offside(point),
    )
  }
}

// For a point at (x, y) in the box of a line from the origin to (u, v).
proof fn beside_is_short(x: Int, y: Int, u: Int, v: Int) {
  require min(0, u) <= x <= max(0, u), min(0, v) <= y <= max(0, v)
  require (2 * (u * y - v * x)).abs() <= u.abs() + v.abs()

  spec whole = u * u + v * v
  spec part = x * u + y * v
  claim 0 <= part <= whole
  claim is_short(x * whole - u * part, y * whole - v * part, whole)

  offside = u * y - v * x
  squares_keep_order(2 * offside, u.abs() + v.abs())
  prove offside * offside <= whole
}

proof fn within_seen_from_start(segment: Segment, point: Point, along: Fraction, reach: Int) {
  require is_short(
    (point.x - segment.from.x) * along.whole - (segment.to.x - segment.from.x) * along.part,
    (point.y - segment.from.y) * along.whole - (segment.to.y - segment.from.y) * along.part,
    reach * along.whole,
  )
  claim exactly(point).is_within(segment.at(along), reach)
}

proof fn square_is_near(segment: Segment, point: Point) {
  require segment.meets_square(point)
  claim segment.comes_near(exactly(point), 1)

  (u, v) = (segment.to.x - segment.from.x, segment.to.y - segment.from.y)
  beside_is_short(point.x - segment.from.x, point.y - segment.from.y, u, v)
  if u == 0 and v == 0 {
    prove exactly(point).is_within(segment.at(Fraction { part: 0, whole: 1 }), 1)
  } else {
    (x, y) = (point.x - segment.from.x, point.y - segment.from.y)
    along = Fraction { part: x * u + y * v, whole: u * u + v * v }
    within_seen_from_start(segment, point, along, 1)
  }
}

pub proof fn crossing_boxes_overlap(a: Segment, b: Segment) {
  require a.crosses(b)
  claim a != b and b.crosses(a) and a.bounds().overlaps(b.bounds())

  pairing = meeting(a, b)
  here = Fraction { part: pairing.here, whole: pairing.whole }
  there = Fraction { part: pairing.there, whole: pairing.whole }
  spans_overlap(a.from.x, a.to.x, here, b.from.x, b.to.x, there)
  spans_overlap(a.from.y, a.to.y, here, b.from.y, b.to.y, there)
}

proof fn spans_overlap(from: Int, to: Int, here: Fraction, start: Int, end: Int, there: Fraction) {
  require here.whole == there.whole
  require from * here.whole + (to - from) * here.part
    == start * here.whole + (end - start) * there.part
  claim min(from, to) <= max(start, end) and min(start, end) <= max(from, to)
}

// The way between two points that are near a segment is near it too.
pub proof fn near_all_along(segment: Segment, from: Point, to: Point, along: Fraction) {
  require segment.comes_near(exactly(from), 1), segment.comes_near(exactly(to), 1)
  claim segment.comes_near(between(from, to, along), 1)

  prove every start: Fraction {
    every end: Fraction {
      if exactly(from).is_within(segment.at(start), 1)
          and exactly(to).is_within(segment.at(end), 1) {
        segment.comes_near(between(from, to, along), 1)
      }
    }
  } by {
    within_all_along(from, to, segment.at(start), segment.at(end), along, 1)
    prove mix(segment.at(start), segment.at(end), along) == segment.at(part_way(start, end, along))
  }
}

spec fn part_way(start: Fraction, end: Fraction, along: Fraction) -> Fraction {
  rest = along.whole - along.part
  product_signs(start.whole, end.whole)
  product_signs(start.whole * end.whole, along.whole)
  product_signs(end.whole, rest)
  product_signs(start.whole, along.part)
  product_signs(start.part, end.whole * rest)
  product_signs(end.part, start.whole * along.part)
  product_signs(start.whole - start.part, end.whole * rest)
  product_signs(end.whole - end.part, start.whole * along.part)
  Fraction {
    part: start.part * end.whole * rest + end.part * start.whole * along.part,
    whole: start.whole * end.whole * along.whole,
  }
}
