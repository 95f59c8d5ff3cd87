import ./sketches { Sketch, at, distance_between, line, square }

const triangle = Figure(line([(400, 100), (500, 100), (400, 200)]).points)

fn points_of(figure: Figure, placement: Placement) -> List<Point> {
  figure.carry(figure.points, placement)
}

test "a flip mirrors left to right, and a turn is clockwise, both about the middle" {
  flipped = triangle.flipped(Placement {})
  expect points_of(triangle, flipped) == [at(500, 100), at(400, 100), at(500, 200)]
  expect points_of(triangle, flipped.turned(18)) == [at(500, 200), at(500, 100), at(400, 200)]
  expect points_of(triangle, triangle.flipped(Placement {}.turned(18)))
    == [at(400, 100), at(400, 200), at(500, 100)]
}

test "resizing keeps the middle, and stops at the last size that fits" {
  expect points_of(triangle, triangle.resized(Placement {}, 50))
    == [at(425, 125), at(475, 125), at(425, 175)]
  expect triangle.resized(Placement {}, 400).percent == 300
}

test "a move stops at the edge, and can be taken back to the very place" {
  figure = Figure([Point { x: 5003, y: 1000 }, Point { x: 5997, y: 2000 }])
  stopped = figure.moved(Placement {}, at(100, 7))
  expect points_of(figure, stopped) == [Point { x: 5406, y: 1070 }, Point { x: 6400, y: 2070 }]
  expect figure.moved(stopped, at(0, 1)).shift == Point { x: 403, y: 80 }
  expect figure.moved(stopped, Point { x: -399, y: -73 }) == Placement {}
}

test "a square at the edge can't be turned by half a corner" {
  figure = Figure(square(540, 100, 100).points)
  expect [0, 9, 18].map(steps => figure.fits(Placement {}.turned(steps))) == [true, false, true]
}

test "angles go around" {
  expect [36, 37, -36, 72, -73].map(steps => Int(Placement {}.turned(steps).degrees))
    == [180, -175, 180, 0, -5]
}

type Change = move(i16, i16) | resize(u8) | turn(i8) | flip

test "whatever is done, the lines stay on the sheet and in proportion" (
  sketch: Sketch,
  changes: List<Change>,
) {
  figure = Figure([at(90, 80)] + sketch.strokes().flat_map(stroke => stroke.points))
  var placement = Placement {}
  for change in changes {
    next = match change {
      :move(x, y) => figure.moved(placement, Point { x, y })
      :resize(steps) => figure.resized(placement, 25 + Int(steps) % 76 * 5)
      :turn(steps) => placement.turned(steps)
      :flip => figure.flipped(placement)
    }

    if change is not :turn(_) or figure.fits(next) { placement = next }
    placed = points_of(figure, placement)
    for i, point in placed {
      expect 0 <= point.x <= 6400 and 0 <= point.y <= 6400
      drawn = distance_between([figure.points[i]], [figure.points[i / 2]])
      expect (
        distance_between([point], [placed[i / 2]]) - drawn * F64(placement.percent) / 100.0
      ).abs() < 1.5
    }
  }
}
