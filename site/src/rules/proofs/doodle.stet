// Why cutting a stroke into segments loses none of it.
part of doodle

import ../exact {
  exactly, mix, rounding_is_short, within_all_along, within_both_ways, within_by_way_of,
  within_if_same,
}

spec fn is_even_part(leg: Segment, segment: Segment, i: Int, count: Int) -> Bool {
  require 0 <= i < count

  leg.at(Fraction { part: i, whole: count }).rounds_to(segment.from)
    and leg.at(Fraction { part: i + 1, whole: count }).rounds_to(segment.to)
}

proof fn part_is_near(leg: Segment, segment: Segment, i: Int, count: Int, along: Fraction) {
  require 0 <= i < count, is_even_part(leg, segment, i, count)
  require i * along.whole <= along.part * count <= i * along.whole + along.whole
  claim segment.comes_near(leg.at(along), 1)

  start = leg.at(Fraction { part: i, whole: count })
  end = leg.at(Fraction { part: i + 1, whole: count })
  inner = Fraction { part: along.part * count - i * along.whole, whole: along.whole }
  rounding_is_short(start, segment.from)
  rounding_is_short(end, segment.to)
  within_both_ways(start, exactly(segment.from), 1)
  within_all_along(segment.from, segment.to, start, end, inner, 1)
  within_if_same(mix(start, end, inner), leg.at(along))
  within_by_way_of(segment.at(inner), mix(start, end, inner), leg.at(along), 1, 0)
}

// Which of `count` even parts a fraction falls in.
spec fn part_at(along: Fraction, count: Int) -> Int {
  opaque

  require count > 0
  claim 0 <= result < count
  claim result * along.whole <= along.part * count <= result * along.whole + along.whole

  min(along.part * count / along.whole, count - 1)
}

proof fn even_parts_cover(leg: Segment, parts: [Segment]) {
  require parts.size > 0, every i, segment in parts { is_even_part(leg, segment, i, parts.size) }
  claim covers(parts, leg)

  prove every along: Fraction {
    parts[part_at(along, parts.size)].comes_near(leg.at(along), 1)
  } by {
    i = part_at(along, parts.size)
    part_is_near(leg, parts[i], i, parts.size, along)
  }
}

proof fn covers_dots(segments: [Segment], segment: Segment, dot: Segment) {
  require segments.has(segment), dot.from == dot.to
  require dot.from == segment.from or dot.from == segment.to
  claim covers(segments, dot)

  end = segment.at(Fraction { part: if dot.from == segment.from { 0 } else { 1 }, whole: 1 })
  prove every along: Fraction { segment.comes_near(dot.at(along), 1) } by {
    within_by_way_of(dot.at(along), end, end, 0, 1)
  }
}
