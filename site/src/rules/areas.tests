import ./cartoon { Cartoon, Energy }
import ./doodle { Stroke }
import ./sketches { Sketch, at, distance_between, line, square }
import ./web { weave }

fn pour(color: Color, x: Int, y: Int, after: Size) -> Fill {
  Fill { at: at(x, y), color, stroke_count: after }
}

fn colors(strokes: [Stroke], fills: [Fill], places: [(Int, Int)]) -> List<Color?> {
  web = weave(strokes)
  patches = Areas(web).patches(web, fills)
  places.map(((x, y)) => color_at(patches, web.knots, at(x, y)))
}

test "color fills a shape, and goes around the islands in it" {
  strokes = [square(100, 100, 200), square(150, 150, 100), square(180, 180, 40)]
  places = [(50, 50), (120, 120), (160, 160), (200, 200)]
  expect colors(strokes, [pour(:sky, 120, 200, 3)], places) == [none, :sky, none, none]
  expect colors(strokes, [pour(:sky, 160, 200, 3)], places) == [none, none, :sky, none]
}

test "lines that cross enclose an area, and so do lines that only touch" {
  crossing = [
    line([(90, 100), (310, 100)]),
    line([(90, 90), (210, 310)]),
    line([(310, 90), (190, 310)]),
  ]
  expect colors(crossing, [pour(:sky, 200, 150, 3)], [(200, 250), (100, 250)]) == [:sky, none]

  nearly_closed = [line([(100, 100), (200, 100), (200, 200), (100, 200), (100, 107)])]
  expect colors(nearly_closed, [pour(:sky, 150, 150, 1)], [(150, 150)]) == [:sky]
}

test "a shape with a gap holds no color, even if it's closed later" {
  strokes = [
    line([(100, 100), (200, 100), (200, 200), (100, 200), (100, 120)]),
    line([(100, 100), (100, 120)]),
  ]
  expect colors(strokes, [pour(:sky, 150, 150, 1)], [(150, 150)]) == [none]
  expect colors(strokes, [pour(:sky, 150, 150, 2)], [(150, 150)]) == [:sky]
}

test "a line drawn over a color leaves it whole, and each side can then be colored" {
  strokes = [square(100, 100, 200), line([(200, 50), (200, 350)])]
  sides = [(150, 200), (250, 200)]
  expect colors(strokes, [pour(:sky, 150, 200, 1)], sides) == [:sky, :sky]
  expect colors(strokes, [pour(:sky, 150, 200, 1), pour(:pink, 150, 200, 2)], sides)
    == [:pink, :sky]
}

// The sketch's places, nudged off its grid, that are at least `margin` from every center line.
fn clear_places(sketch: Sketch, margin: F64) -> List<Point> {
  strokes = sketch.strokes()
  List
    .filled_by(169, i => sketch.place(i % 13, i / 13).plus(Point { x: 37, y: 23 }))
    .filter(place => strokes.all(stroke => distance_between([place], stroke.points) >= margin))
}

test "color reaches whatever it could flow to in a straight line" (sketch: Sketch, choice: u8) {
  strokes = sketch.strokes()
  places = clear_places(sketch, 90.0)
  if places.is_empty() { return }
  start = places[choice % places.size]
  web = weave(strokes)
  patches = Areas(web).patches(web, [Fill { at: start, color: :sky, stroke_count: strokes.size }])
  color = color_at(patches, web.knots, start)
  for place in places + [at(0, 0), at(640, 0), at(0, 640), at(640, 640)] {
    if strokes.all(stroke => distance_between([start, place], stroke.points) >= 90.0) {
      expect color_at(patches, web.knots, place) == color
    }
  }
}

test "color stays inside its outline in every frame" (sketch: Sketch, number: u8, energy: Energy) {
  // The outline runs through the middle of the sketch, so other strokes cross and touch it.
  (low, high) = (sketch.place(2, 2), sketch.place(10, 10))
  corners = [low, Point { x: high.x, y: low.y }, high, Point { x: low.x, y: high.y }, low]
  outline = Stroke { pen: :ripple, color: :ink, nib: :fine, points: corners }
  cartoon = Cartoon([outline] + sketch.strokes())
  (web, frame) = (cartoon.rig.web, cartoon.frame(number, energy))
  patches = Areas(web).patches(web, [Fill { at: sketch.place(6, 6), color: :sky, stroke_count: 1 }])

  moved = web.lines[0].map(knot => frame[knot])
  for i in 0..169 {
    place = sketch.place(i % 13, i / 13)
    if distance_between([place], moved) < 15.0 { continue }
    expect (color_at(patches, frame, place) == :sky) == (winding(web.lines[0], frame, place) != 0)
  }
}
