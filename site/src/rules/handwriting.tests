import ./sketches { at }

test "a trail ends at the pointer, and skips its jitter" {
  var trail = [at(10, 10)] + List<Point>()
  for x in 11..=20 { extend_trail(edit trail, at(x, 10)) }
  expect trail == [at(10, 10), at(14, 10), at(18, 10), at(20, 10)]
}

test "a quick circle comes out round" {
  octagon = [(400, 300), (371, 371), (300, 400), (229, 371), (200, 300), (229, 229)]
  curve = smoothed(octagon.map(((x, y)) => at(x, y)))

  // The middle of a straight side would be only 92 pixels from the center.
  inner = curve.filter(point => point.x <= 3710 and point.y >= 3000)
  expect inner.all(point => 990 <= point.distance(at(300, 300)) <= 1010)
}

test "a corner stays sharp, and a tap stays a dot" {
  curve = smoothed([at(100, 100), at(200, 100), at(200, 200)])
  expect curve.has(at(200, 100)) and curve.all(point => point.y == 1000 or point.x == 2000)
  expect smoothed([at(5, 5), at(5, 5)]) == [at(5, 5)]
}
