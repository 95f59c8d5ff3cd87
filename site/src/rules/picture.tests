import ./sketches { at, drawn, line, square }

// A face with an eye in it, and a stray line that was drawn before both.
fn face() -> Picture {
  drawn([line([(20, 20), (60, 20)]), square(100, 100, 300), square(150, 150, 50)])
}

const cheek = at(300, 300)
const eye = at(175, 175)

fn colored_face() -> Picture { face().with_fill(cheek, :lemon).with_fill(eye, :white) }

fn colors(picture: Picture) -> List<Color?> { [picture.color_at(cheek), picture.color_at(eye)] }

test "a fill needs a closed area" {
  expect face().with_fill(at(50, 300), :sky) fails Refusal.not_enclosed
  expect face().with_fill(at(102, 300), :sky) fails Refusal.on_a_line
}

test "the same fill twice changes nothing, and a wipe clears just one area" {
  expect colored_face().with_fill(cheek, :lemon).doodle == colored_face().doodle
  expect colors(colored_face().with_fill(cheek, none)) == [none, :white]
}

test "a wipe is refused on a line, and does nothing where there's no color" {
  expect colored_face().with_fill(at(102, 300), none) fails Refusal.on_a_line
  for place in [cheek, at(50, 300)] { expect face().with_fill(place, none).doodle == face().doodle }
}

test "erasing an eye leaves the color of the face" {
  expect colors(colored_face().without(Set.of([2]))) == [:lemon, :lemon]
  expect colors(face().with_fill(eye, :white).without(Set.of([2]))) == [none, none]
}

test "erasing an outline takes its color with it, and leaves the rest" {
  expect colors(colored_face().without(Set.of([1]))) == [none, :white]
}

test "erasing an earlier line doesn't let a later one cut into a color" {
  crossed = colored_face().with_stroke(line([(250, 50), (250, 450)]))
  expect crossed.without(Set.of([0])).color_at(at(120, 300)) == :lemon
}

test "erasing a line doesn't bring back a color that was wiped or covered" {
  cover: Color? = each(none, some(Color.sky))
  (left, right, next_door) = (at(120, 150), at(180, 150), at(250, 150))
  boxes = [
    line([(200, 100), (200, 200)]),
    line([(100, 100), (300, 100), (300, 200), (100, 200), (100, 100)]),
  ]
  covered = drawn(boxes)
    .with_fill(left, :tomato)
    .with_stroke(line([(150, 100), (150, 200)]))
    .with_fill(left, cover)
    .with_fill(right, cover)
  opened = covered.without(Set.of([0]))
  expect [left, right, next_door].map(place => opened.color_at(place)) == [cover, none, none]
}

test "a wipe that was painted over still hides the color under it" {
  (left, middle) = (at(115, 150), at(205, 150))
  wiped = drawn([square(100, 100, 180)])
    .with_fill(left, :tomato)
    .with_stroke(line([(130, 100), (130, 280)]))
    .with_fill(middle, none)
  var striped = wiped.with_stroke(line([(180, 100), (180, 280), (230, 280), (230, 100)]))
  for x in [155, 205, 255] { striped = striped.with_fill(at(x, 150), :sky) }
  opened = striped.without(Set.of([2]))
  expect [opened.color_at(left), opened.color_at(middle)] == [:tomato, :sky]
}

test "a thin border's color doesn't flood the middle when its inner edge is erased" {
  framed = drawn([square(100, 100, 200), square(120, 120, 160)])
  opened = framed.with_fill(at(110, 200), :cocoa).without(Set.of([1]))
  expect opened.color_at(at(200, 200)) is none
}

test "erasing the lines across a shape of one color leaves it that color" {
  thirds = [at(150, 200), at(250, 200), at(350, 200)]
  bars = line([(200, 50), (200, 450), (300, 450), (300, 50)])
  var picture = drawn([square(100, 100, 300), bars])
  for place in thirds { picture = picture.with_fill(place, :lemon) }
  opened = picture.without(Set.of([1]))
  expect thirds.map(place => opened.color_at(place)) == [:lemon, :lemon, :lemon]
}

test "an outline that was traced again keeps its color when the first is erased" {
  retraced = colored_face().with_stroke(square(90, 90, 320))
  expect colors(retraced.without(Set.of([1]))) == [:lemon, :white]
}

test "erasing a line doesn't let a color jump over one that was drawn after it" {
  halves = drawn([square(100, 100, 300), line([(300, 50), (300, 450)])])
  moved = halves.with_fill(at(150, 200), :lemon).with_stroke(line([(330, 50), (330, 450)]))
  opened = moved.without(Set.of([1]))
  expect [150, 315, 370].map(x => opened.color_at(at(x, 200))) == [:lemon, :lemon, none]
}

test "a sweep finds the lines that it crosses or brushes" {
  expect face().strokes_along(at(50, 175), at(175, 175)) == Set.of([1, 2])
  expect face().strokes_along(at(40, 32), at(40, 32)) == Set.of([0])
  expect face().strokes_along(cheek, cheek).is_empty()
}

test "another pen changes the loop, and keeps the colors" {
  swapped = colored_face().with_pen(Set.of([2]), :hiccup)
  expect swapped.doodle.strokes.map(stroke => stroke.pen) == [:shiver, :shiver, :hiccup]
  expect swapped.cartoon.frame_count == 12 and colors(swapped) == [:lemon, :white]
}
