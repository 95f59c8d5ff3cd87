import ./sketches { at, line }

fn joined_to_floor(corners: [(Int, Int)]) -> List<point.Point> {
  with_ends_joined(line(corners), line([(0, 200), (600, 200)]).segments()).points
}

test "either end is carried on to a line that it nearly reaches" {
  expect joined_to_floor([(100, 100), (100, 186)]) == [at(100, 100), at(100, 186), at(100, 200)]
  expect joined_to_floor([(100, 186), (100, 100)]) == [at(100, 200), at(100, 186), at(100, 100)]
}

test "a line is left alone if it's too far, already touching, alongside, or tiny" {
  expect joined_to_floor([(100, 100), (100, 185)]).size == 2
  expect joined_to_floor([(100, 100), (100, 195)]).size == 2
  expect joined_to_floor([(100, 188), (200, 188)]).size == 2
  expect joined_to_floor([(100, 170), (100, 188)]).size == 2
}

test "a shape that's nearly closed is closed once" {
  points = joined_to_floor([(10, 10), (90, 10), (90, 90), (10, 90), (10, 22)])
  expect points.size == 6 and points.last() == at(10, 10)
}
