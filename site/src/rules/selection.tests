import ./cartoon { Energy }
import ./point { Point }
import ./sketches { at, distance_between, line, square }

fn drawn(strokes: [Stroke]) -> Picture { Picture(Doodle { strokes }) }

fn shifted(x: Int, y: Int) -> Arrangement {
  Arrangement { placement: Placement { shift: at(x, y) } }
}

fn sized(percent: Int) -> Arrangement { Arrangement { placement: Placement { percent } } }

fn are_joined(picture: Picture, a: Size, b: Size) -> Bool {
  web = picture.cartoon.rig.web
  web.pieces[web.lines[a][0]] == web.pieces[web.lines[b][0]]
}

// Each line's points in each frame, at Wild.
fn tracings(picture: Picture) -> List<List<List<Point>>> {
  List.filled_by(picture.cartoon.frame_count, number => {
    frame = picture.cartoon.frame(number, Energy.wild)
    picture.cartoon.rig.web.lines.map(knots => knots.map(knot => frame[knot]))
  })
}

test "a line joins what it lands on and parts from what it left, and its end isn't carried on" {
  level = line([(120, 300), (520, 300)], pen: :ripple)
  selection = Selection(drawn([level, line([(320, 200), (320, 280)], pen: :hiccup)]), Set.of([1]))
  crossed = tracings(selection.arranged(shifted(0, 40)))
  expect crossed.size == 24 and crossed.all(lines => distance_between(lines[0], lines[1]) == 0.0)

  parted = selection.arranged(shifted(0, 8))
  expect parted.doodle.strokes == [level, line([(320, 208), (320, 288)], pen: :hiccup)]
  expect not are_joined(parted, 0, 1)
  for lines in tracings(parted) {
    expect distance_between([lines[1][lines[1].size - 1]], [at(320, 288)]) <= 21.0
  }
}

fn cup_with_lid() -> Picture {
  drawn([line([(280, 280), (280, 360), (360, 360), (360, 280)]), line([(260, 273), (380, 273)])])
    .with_fill(at(320, 320), :sky)
}

test "a cup that's made larger meets its lid in every frame, and can be put back" {
  selection = Selection(cup_with_lid(), Set.of([0, 1]))
  large = selection.arranged(sized(200))
  expect large.doodle.strokes.map(stroke => stroke.nib) == [:medium, :medium]
  for lines in tracings(large) {
    for end in [0, lines[0].size - 1] { expect distance_between([lines[0][end]], lines[1]) == 0.0 }
  }

  expect selection.arranged(sized(100)).doodle == cup_with_lid().doodle
}

test "a pen or a color goes to just the selected lines, and leaves the colors alone" {
  restyled =
    Selection(cup_with_lid(), Set.of([1])).arranged(Arrangement { pen: :doze, color: :blue })
  expect restyled.doodle.strokes.map(it => (it.pen, it.color)) == [(:shiver, :ink), (:doze, :blue)]
  expect restyled.doodle.fills == cup_with_lid().doodle.fills
}

test "a turn that won't fit is refused" {
  selection = Selection(drawn([square(540, 100, 100)]), Set.of([0]))
  expect selection.arranged(Arrangement {
    placement: Placement { degrees: 45 },
  }) fails Refusal.off_the_sheet
}

// A zigzag of 105 passes, with nearly 10,000 knots. Two that cross have 11,000 more.
fn hatching(left: Int) -> Stroke {
  line(List.filled_by(106, i => (left + 3 * i, if i % 2 == 0 { 40 } else { 600 })), nib: :fine)
}

test "a change is refused if it would make too many knots" {
  set_time_limit(120s)
  selection = Selection(drawn([hatching(0), hatching(325)]), Set.of([1]))
  across = Placement { degrees: 90, shift: at(-202, 0) }
  expect selection.arranged(Arrangement { placement: across }) fails Refusal.too_tangled
}

test "dots that would all be stitched to each other are refused before they freeze the page" {
  dots = List.filled_by(400, i => line([(100 + i % 20 * 16, 100 + i / 20 * 16)], nib: :bold))
  selection = Selection(drawn(dots), Set.of(List.filled_by(400, i => Size(i))))
  expect selection.arranged(sized(25)) fails Refusal.too_tangled
}
