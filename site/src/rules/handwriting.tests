import ./sketches { at, distance_between }

test "a trail ends at the pointer, and skips its jitter" {
  var trail = [at(10, 10)] + List<Point>()
  for x in 11..=20 { extend_trail(edit trail, at(x, 10)) }
  expect trail == [at(10, 10), at(14, 10), at(18, 10), at(20, 10)]
}

test "a zigzag keeps its tips to within 2 pixels, at any speed" {
  (step, width) = (each(1..=8), each(40..48))
  var path: List<Point> = [at(100, 100)], x = 0
  for pass in 0..4 {
    goal = if pass % 2 == 0 { width } else { 0 }
    while x != goal {
      x += (goal - x).clamp(-step, step)
      path.push(at(100 + x, 100 + 8 * pass + 8 * (if goal == 0 { width - x } else { x }) / width))
    }
  }

  var trail = List<Point>()
  for place in path { extend_trail(edit trail, place) }
  expect path.all(place => distance_between([place], smoothed(trail)) <= F64(2 * pixel))
}

test "a slow slant isn't made a staircase" {
  var trail = List<Point>()
  for i in 0..60 { extend_trail(edit trail, at(100 + i - i / 4, 100 + i / 4)) }
  expect every i in 1..trail.size - 1 { trail[i - 1].distance(trail[i]) >= shortest_step }
}

test "places that come at once are thinned where the way is straight, and not at a corner" {
  expect thinned(at(0, 0), List.filled_by(16, i => at(i + 1, 0))) == [at(16, 0)]
  expect thinned(at(0, 0), List.filled_by(40, i => at(i + 1, 0))) == [at(20, 0), at(40, 0)]
  expect thinned(at(0, 0), [at(4, 0), at(8, 0), at(4, 0), at(0, 0)]) == [at(8, 0), at(0, 0)]
}

test "rounding doesn't hide a miss of just over a pixel" {
  places = [(0, 23), (18, 23), (18, 27), (18, 37)].map(((x, y)) => Point { x, y })
  expect thinned(at(0, 0), places).has(places[0])
}

type Step = Int where -60 <= it <= 60

test "a thinned path goes within a pixel of every place, and ends at the last" (
  steps: List<(Step, Step)>,
) {
  var path: List<Point> = [at(320, 320)]
  for (x, y) in steps {
    path.push(nearest_on_sheet(path[path.size - 1].plus(Point { x, y })))
  }

  kept = [path[0]] + thinned(path[0], path[1..])
  expect kept.last() == path.last() and kept.all(place => path.has(place))
  expect path.all(place => distance_between([place], kept) <= F64(pixel))
}

test "a quick circle comes out round" {
  octagon = [(400, 300), (371, 371), (300, 400), (229, 371), (200, 300), (229, 229)]
  curve = smoothed(octagon.map(((x, y)) => at(x, y)))

  // The middle of a straight side would be only 92 pixels from the center.
  inner = curve.filter(point => point.x <= 3710 and point.y >= 3000)
  expect inner.all(point => 990 <= point.distance(at(300, 300)) <= 1010)
}

test "a corner stays sharp, and a tap stays a dot" {
  curve = smoothed([at(100, 100), at(200, 100), at(200, 200)])
  expect curve.has(at(200, 100)) and curve.all(point => point.y == 1000 or point.x == 2000)
  expect smoothed([at(5, 5), at(5, 5)]) == [at(5, 5)]
}
