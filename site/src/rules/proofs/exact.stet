// The facts about lengths that the other proofs build on.
part of exact

pub proof fn product_signs(a: Int, b: Int) {
  claim if a >= 0 and b >= 0 { a * b >= 0 }
  claim if a > 0 and b > 0 { a * b > 0 }
}

pub proof fn square_sign(a: Int) {
  claim a * a >= 0
  claim (a * a == 0) == (a == 0)
}

pub proof fn squares_keep_order(a: Int, b: Int) {
  require b >= 0
  claim (a * a <= b * b) == (-b <= a <= b)
}

pub proof fn short_when_scaled(x: Int, y: Int, reach: Int, factor: Int) {
  require factor > 0
  claim is_short(x * factor, y * factor, reach * factor) == is_short(x, y, reach)
}

// The triangle inequality.
pub proof fn short_when_added(x: Int, y: Int, reach: Int, u: Int, v: Int, more: Int) {
  require is_short(x, y, reach), is_short(u, v, more)
  claim is_short(x + u, y + v, reach + more)

  square_sign(x * v - y * u)
  product_signs(reach * reach - x * x - y * y, u * u + v * v)
  squares_keep_order(x * u + y * v, reach * more)
}

pub proof fn short_when_weighted(x: Int, y: Int, reach: Int, weight: Int) {
  require is_short(x, y, reach), weight >= 0
  claim is_short(x * weight, y * weight, reach * weight)
}

pub proof fn within_both_ways(a: Place, b: Place, reach: Int) {
  require a.is_within(b, reach)
  claim b.is_within(a, reach) and reach >= 0
}

pub proof fn within_by_way_of(a: Place, b: Place, c: Place, reach: Int, more: Int) {
  require a.is_within(b, reach), b.is_within(c, more)
  claim a.is_within(c, reach + more)

  (x, y) = (a.x * b.scale - b.x * a.scale, a.y * b.scale - b.y * a.scale)
  (u, v) = (b.x * c.scale - c.x * b.scale, b.y * c.scale - c.y * b.scale)
  scale = a.scale * b.scale * c.scale
  short_when_scaled(x, y, reach * a.scale * b.scale, c.scale)
  short_when_scaled(u, v, more * b.scale * c.scale, a.scale)
  short_when_added(x * c.scale, y * c.scale, reach * scale, u * a.scale, v * a.scale, more * scale)
  short_when_scaled(
    a.x * c.scale - c.x * a.scale,
    a.y * c.scale - c.y * a.scale,
    (reach + more) * a.scale * c.scale,
    b.scale,
  )
}

// Rounding moves a place by less than three quarters of a tenth.
pub proof fn rounding_is_short(place: Place, point: Point) {
  require place.rounds_to(point)

  spec x = place.x - point.x * place.scale
  spec y = place.y - point.y * place.scale
  claim is_short(4 * x, 4 * y, 3 * place.scale)
  claim place.is_within(exactly(point), 1)
}

// So a distance that's measured to a rounded place, and rounded down, is never too long.
pub proof fn measures_after_rounding(start: Point, place: Place, point: Point, reach: Int) {
  require exactly(start).is_within(place, reach), place.rounds_to(point)
  claim measures_within(start, point, reach)

  scale = place.scale
  (x, y) = (start.x * scale - place.x, start.y * scale - place.y)
  (u, v) = (place.x - point.x * scale, place.y - point.y * scale)
  short_when_added(4 * x, 4 * y, 4 * reach * scale, 4 * u, 4 * v, 3 * scale)
}

pub proof fn measures_across_and_down(a: Point, b: Point, reach: Int) {
  require measures_within(a, b, reach)
  claim (a.x - b.x).abs() <= reach and (a.y - b.y).abs() <= reach
}

// `between`, for ends that needn't be whole.
pub spec fn mix(a: Place, b: Place, along: Fraction) -> Place {
  Place {
    x: a.x * b.scale * (along.whole - along.part) + b.x * a.scale * along.part,
    y: a.y * b.scale * (along.whole - along.part) + b.y * a.scale * along.part,
    scale: a.scale * b.scale * along.whole,
  }
}

// If two lines are close at both ends, they're as close all the way along.
pub proof fn within_all_along(
  from: Point,
  to: Point,
  a: Place,
  b: Place,
  along: Fraction,
  reach: Int,
) {
  require exactly(from).is_within(a, reach), exactly(to).is_within(b, reach)
  claim between(from, to, along).is_within(mix(a, b, along), reach)

  unfold exactly(to).is_within(b, reach)
  (x, y) = (from.x * a.scale - a.x, from.y * a.scale - a.y)
  (u, v) = (to.x * b.scale - b.x, to.y * b.scale - b.y)
  (first, second) = (b.scale * (along.whole - along.part), a.scale * along.part)
  short_when_weighted(x, y, reach * a.scale, first)
  short_when_weighted(u, v, reach * b.scale, second)
  short_when_added(
    x * first,
    y * first,
    reach * a.scale * first,
    u * second,
    v * second,
    reach * b.scale * second,
  )
  short_when_weighted(
    x * first + u * second,
    y * first + v * second,
    reach * a.scale * b.scale * along.whole,
    along.whole,
  )
}

pub proof fn within_if_same(a: Place, b: Place) {
  require a.x * b.scale == b.x * a.scale, a.y * b.scale == b.y * a.scale
  claim a.is_within(b, 0)
}
