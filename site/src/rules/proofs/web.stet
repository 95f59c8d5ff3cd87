part of web

// From left to right and then from top to bottom, with no point twice.
spec fn is_in_order(points: [Point]) -> Bool {
  every j in 0..points.size {
    every i in 0..j {
      points[i].x < points[j].x or (points[i].x == points[j].x and points[i].y < points[j].y)
    }
  }
}

proof fn ends_come_first_and_last(segment: Segment, point: Point) {
  require segment.bounds().has(point)

  spec x = segment.to.x - segment.from.x
  spec y = segment.to.y - segment.from.y
  claim point == segment.from or point.x * x + point.y * y > segment.from.x * x + segment.from.y * y
  claim point == segment.to or point.x * x + point.y * y < segment.to.x * x + segment.to.y * y
}

proof fn shares_if_on_both(a: Thread, b: Thread, knots: [Point]) {
  require a.runs_through(knots), b.runs_through(knots)
  require any point in knots { a.segment.rounds_to(point) and b.segment.rounds_to(point) }
  claim a.shares_a_knot(b)

  unfold a.runs_through(knots)
  unfold b.runs_through(knots)
}
