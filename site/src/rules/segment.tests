fn segment(x1: Int, y1: Int, x2: Int, y2: Int, radius: u16 = 0) -> Segment {
  Segment { from: Point { x: x1, y: y1 }, to: Point { x: x2, y: y2 }, radius }
}

test "lines cross only where each passes through the other" {
  across = segment(0, 0, 100, 0)
  expect across.crossing(segment(30, -10, 30, 40)) == Point { x: 30, y: 0 }
  expect across.crossing(segment(30, 0, 30, 40)) is none
  expect across.crossing(segment(130, -10, 130, 40)) is none
  expect across.crossing(segment(50, 0, 150, 0)) is none
}

test "a gap is measured between the edges of the ink" {
  across = segment(0, 0, 100, 0, radius: 5)
  expect across.gap(segment(50, 40, 50, 90, radius: 10)) == 25
  expect across.gap(segment(130, 40, 130, 40, radius: 10)) == 35
  expect across.gap(segment(-20, 8, 120, 8, radius: 10)) == -7
  expect across.gap_to(Point { x: 50, y: 3 }) == -2
}

test "the paper between lines that cross is counted from where they do, and not from their ends" {
  (across, down) = (segment(0, 0, 100, 0, radius: 5), segment(50, -40, 50, 40, radius: 10))
  expect across.paper_between(down) == -15
  expect across.paper_between(segment(50, 40, 50, 90, radius: 10)) == 25
}

type Small = Int where -4 <= it <= 4

test "a line passes through just the points that it rounds to" (x: Small, y: Small) {
  line = segment(0, 0, x, y)

  // With this many steps, the walk stands on every edge and corner of a square that it meets.
  steps = 96
  visited = List.filled_by(steps + 1, step => line.from.toward(line.to, step, steps))
  for column in -5..=5 {
    for row in -5..=5 {
      point = Point { x: column, y: row }
      expect line.passes_through(point) == visited.has(point)
    }
  }
}
