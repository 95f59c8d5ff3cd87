import ./sketches { Sketch, at, drawn, line, square }

fn looped(picture: Picture, corners: [(Int, Int)]) -> Set<Size> {
  lines_inside(picture, line(corners).points)
}

test "a tap takes the line whose ink is nearest, or nothing" {
  picture =
    drawn([line([(100, 100), (300, 100)], nib: :bold), line([(100, 120), (300, 120)], nib: :fine)])
  expect [100, 111, 114, 125, 140].map(y => line_at(picture, at(200, y))) == [0, 0, 1, 1, none]
}

test "a tap on a line that's drawn over another takes the one on top" {
  path = [(100, 100), (300, 100)]
  expect line_at(drawn([line(path, nib: :bold), line(path, nib: :fine)]), at(200, 100)) == 1
}

test "a tap takes a line just when the eraser would" (sketch: Sketch, x: u8, y: u8) {
  (picture, point) = (drawn(sketch.strokes()), at(80 + Int(x), 80 + Int(y)))
  brushed = picture.strokes_along(point, point)
  expect if line_at(picture, point) is some(i) { brushed.has(i) } else { brushed.is_empty() }
}

test "a loop takes the lines that are wholly inside it, whichever way it goes" {
  picture = drawn([square(100, 100, 300), line([(150, 150)]), line([(150, 200), (350, 200)])])
  corners = [(120, 120), (250, 120), (250, 250), (120, 250)]
  expect looped(picture, corners) == Set.of([1])
  expect looped(picture, corners.reversed()) == Set.of([1])
  expect looped(picture, [(90, 90), (410, 90), (410, 410), (90, 410)]) == Set.of([0, 1, 2])
  expect looped(picture, [(150, 150)]).is_empty()
}

test "a line that leaves a loop and comes back isn't inside it" {
  notched = [
    (50, 50), (201, 50), (201, 150), (203, 150), (203, 50), (350, 50), (350, 200), (50, 200),
  ]
  picture = drawn([line([(100, 100), (300, 100)]), line([(100, 170), (300, 170)])])
  expect looped(picture, notched) == Set.of([1])
}

test "a loop may overshoot its start, and cross a line that it has gone around" {
  spiral = [(50, 50), (350, 50), (350, 200), (40, 200), (40, 40), (200, 60), (200, 150)]
  expect looped(drawn([line([(100, 170), (300, 170), (300, 100), (190, 100)])]), spiral).size == 1
}
