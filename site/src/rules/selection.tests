import ./outlines { outline }
import ./sketches { at, distance_between, drawn, line, square }
import ./tracings { are_connected, tracings }

fn shifted(x: Int, y: Int) -> Arrangement {
  Arrangement { placement: Placement { shift: at(x, y) } }
}

fn sized(percent: Int) -> Arrangement { Arrangement { placement: Placement { percent } } }

test "a line joins what it lands on and parts from what it left, and its end isn't carried on" {
  level = line([(120, 300), (520, 300)], pen: :ripple)
  selection = Selection(drawn([level, line([(320, 200), (320, 280)], pen: :hiccup)]), Set.of([1]))
  crossed = tracings(selection.arranged(shifted(0, 40)).cartoon)
  expect crossed.size == 24 and crossed.all(lines => distance_between(lines[0], lines[1]) == 0.0)

  parted = selection.arranged(shifted(0, 8))
  expect parted.doodle.strokes == [level, line([(320, 208), (320, 288)], pen: :hiccup)]
  expect not are_connected(parted.cartoon.rig.web, 0, 1)
  for lines in tracings(parted.cartoon) {
    expect distance_between([lines[1][lines[1].size - 1]], [at(320, 288)]) <= 21.0
  }
}

fn cup_with_lid() -> Picture {
  drawn([line([(280, 280), (280, 360), (360, 360), (360, 280)]), line([(260, 273), (380, 273)])])
    .with_fill(at(320, 320), :sky)
}

test "a cup that's made larger meets its lid in every frame, and can be put back" {
  selection = Selection(cup_with_lid(), Set.of([0, 1]))
  large = selection.arranged(sized(200))
  expect large.doodle.strokes.map(stroke => stroke.nib) == [:medium, :medium]
  for lines in tracings(large.cartoon) {
    for end in [0, lines[0].size - 1] { expect distance_between([lines[0][end]], lines[1]) == 0.0 }
  }

  expect large.color_at(at(250, 250)) == :sky and large.color_at(at(230, 250)) is none
  expect selection.arranged(sized(100)).doodle == cup_with_lid().doodle
}

test "a pen or a color goes to just the selected lines, and leaves the colors alone" {
  restyled =
    Selection(cup_with_lid(), Set.of([1])).arranged(Arrangement { pen: :doze, color: :blue })
  expect restyled.doodle.strokes.map(it => (it.pen, it.color)) == [(:shiver, :ink), (:doze, :blue)]
  expect restyled.doodle.fills == cup_with_lid().doodle.fills
}

test "a turn that won't fit is refused" {
  selection = Selection(drawn([square(540, 100, 100)]), Set.of([0]))
  expect selection.arranged(Arrangement {
    placement: Placement { degrees: 45 },
  }) fails Refusal.off_the_sheet
}

fn colors_at(picture: Picture, places: [(Int, Int)]) -> List<Color?> {
  places.map(((x, y)) => picture.color_at(at(x, y)))
}

fn face() -> Picture {
  drawn([square(100, 100, 300)])
    .with_fill(at(300, 300), :lime)
    .with_stroke(outline(:shiver, "O 180 200 60 60"))
    .with_fill(at(180, 185), :white)
    .with_stroke(line([(180, 200)]))
}

test "an eye shows on a face, whichever was moved" {
  eye_moved = Selection(face(), Set.of([1, 2])).arranged(shifted(140, 0))
  expect colors_at(eye_moved, [(320, 185), (180, 185)]) == [:white, :lime]
  face_moved = Selection(face(), Set.of([0])).arranged(shifted(30, 0))
  expect colors_at(face_moved, [(180, 185), (412, 250), (112, 250)]) == [:white, :lime, none]
}

test "bare paper is carried too, and a shape that has grown is no longer the smaller" {
  picture = drawn([square(100, 100, 100), square(300, 100, 60)]).with_fill(at(150, 150), :tomato)
  selection = Selection(picture, Set.of([1]))
  onto = Placement { shift: at(-130, 20) }
  expect colors_at(selection.arranged(Arrangement { placement: onto }), [(190, 150), (110, 150)])
    == [none, :tomato]
  grown = selection.arranged(Arrangement { placement: Placement { ..onto, percent: 200 } })
  expect colors_at(grown, [(190, 150), (230, 150)]) == [:tomato, none]
}

test "a shape covers its twin at any angle" {
  twins = drawn([outline(:doze, "O 200 300 70 50"), outline(:doze, "O 400 300 70 50")])
    .with_fill(at(200, 300), :tomato)
    .with_fill(at(400, 300), :blue)
  placement = Placement { shift: at(-190, 0) }.turned(each(0..36))
  expect Selection(twins, Set.of([1])).arranged(Arrangement { placement }).color_at(at(205, 300))
    == :blue
}

test "rings keep their colors when two of them move around the one between" {
  rings = drawn([square(100, 100, 400), square(130, 130, 340), square(160, 160, 280)])
    .with_fill(at(115, 300), :tomato)
    .with_fill(at(145, 300), :lemon)
    .with_fill(at(300, 300), :blue)
  moved = Selection(rings, Set.of([0, 2])).arranged(shifted(1, 0))
  expect colors_at(moved, [(115, 300), (145, 300), (300, 300)]) == [:tomato, :lemon, :blue]
}

test "an area that isn't covered takes the color that had most of it, and an open one has none" {
  halves = drawn([square(100, 100, 300), line([(200, 80), (200, 420)])])
    .with_fill(at(150, 250), :tomato)
    .with_fill(at(300, 250), :blue)
  selection = Selection(halves, Set.of([1]))
  lefts = [30, 100, 101, 280].map(x => selection.arranged(shifted(x, 0)).color_at(at(150, 250)))
  expect lefts == [:tomato, :tomato, :blue, :blue]
  expect colors_at(selection.arranged(shifted(30, 0)), [(215, 250), (300, 250)]) == [:tomato, :blue]
  expect Selection(cup_with_lid(), Set.of([1])).arranged(shifted(0, -20)).patches.is_empty()
}

test "a nudged square keeps its color around an island that's most of it" {
  picture = drawn([square(100, 100, 300), outline(:shiver, "O 250 250 250 250")])
    .with_fill(at(250, 250), :white)
    .with_fill(at(125, 125), :lime)
  nudged = Selection(picture, Set.of([0])).arranged(shifted(1, 0))
  expect colors_at(nudged, [(125, 125), (250, 250)]) == [:lime, :white]
}

test "a divided square keeps both its colors when it's nudged, and carries one when it's moved clear" {
  halves = drawn([square(100, 100, 300), line([(200, 80), (200, 420)])])
    .with_fill(at(150, 250), :tomato)
    .with_fill(at(300, 250), :blue)
  selection = Selection(halves, Set.of([0]))
  expect colors_at(selection.arranged(shifted(1, 0)), [(150, 250), (300, 250)]) == [:tomato, :blue]
  expect colors_at(selection.arranged(shifted(221, 0)), [
    (150, 250), (280, 250), (330, 250), (610, 250),
  ]) == [none, none, :blue, :blue]

  circled = halves.with_stroke(outline(:shiver, "O 520 520 80 80")).with_fill(at(520, 520), :white)
  dropped = Selection(circled, Set.of([2])).arranged(shifted(-320, -270))
  expect colors_at(dropped, [(180, 250), (220, 250)]) == [:white, :white]
}

test "a shape that's no longer divided carries one color, though it's still where it was" {
  hook = line([(300, 200), (360, 200), (360, 260), (300, 260), (300, 220)])
  picture = drawn([square(100, 100, 300), line([(240, 80), (240, 420)]), hook])
    .with_fill(at(150, 250), :tomato)
    .with_fill(at(380, 380), :blue)

  // The hook closes at this size, but it's no other line.
  placement = Placement { percent: 25, shift: at(-90, 0) }
  shrunk = Selection(picture, Set.of([0, 2])).arranged(Arrangement { placement })
  expect shrunk.shapes().size == 2 and shrunk.color_at(at(140, 270)) == :blue
}

test "a hatched shape doesn't need a fill for each of its cells, whatever is moved" {
  bars = List.filled_by(20, i => line([(110 + 14 * i, 90), (110 + 14 * i, 410)]))
    + List.filled_by(20, i => line([(90, 110 + 14 * i), (410, 110 + 14 * i)]))
  strokes = [square(100, 100, 300)] + bars + [line([(600, 600)])]
  hatched =
    Picture(Doodle { strokes, fills: [Fill { at: at(117, 117), color: :sky, stroke_count: 1 }] })
  chosen: Set<Size> = each(Set.of([41]), Set.of(List.filled_by(41, i => Size(i))))
  moved = Selection(hatched, chosen).arranged(shifted(-50, 5))
  expect moved.doodle.fills.size == 1 and moved.shapes().all(shape => shape.color == :sky)
}

test "a copy lies 20 pixels right and down, or as near that as fits" {
  (left, copy_left) = each((100, 120), (533, 540), (540, 540))
  selection = Selection(drawn([square(left, 100, 100)]), Set.of([0]), is_copy: true)
  expect selection.arranged(selection.first_arrangement()).doodle.strokes
    == [square(left, 100, 100), square(copy_left, 120, 100)]
}

test "a pocket that closes as lines shrink shows what's beneath it, and not what they took away" {
  hook = line([(300, 400), (400, 400), (400, 500), (300, 500), (300, 420)])
  picture = drawn([square(150, 150, 200), hook, square(20, 20, 600)])
    .with_fill(at(300, 300), :tomato)
    .with_fill(at(50, 50), :lime)
  placement = Placement { percent: 25, shift: at(-50, -100) }
  shrunk = Selection(picture, Set.of([0, 1])).arranged(Arrangement { placement })
  expect colors_at(shrunk, [(219, 206), (244, 256), (300, 300)]) == [:tomato, :lime, :lime]
  expect shrunk.with_fill(at(244, 256), :sky).color_at(at(300, 300)) == :lime
}

fn with_width(nib: Nib) -> Arrangement { Arrangement { nib } }

test "a bolder line joins the one beside it all along, and leaves no mark when it's put back" {
  lower = line([(120, 310), (520, 310)], pen: :hiccup)
  before = drawn([line([(120, 300), (520, 300)], pen: :ripple), lower])
  selection = Selection(before, Set.of([0]))
  bold = selection.arranged(with_width(:bold))
  expect bold.doodle.strokes == [line([(120, 300), (520, 300)], pen: :ripple, nib: :bold), lower]
  expect are_connected(bold.cartoon.rig.web, 0, 1)
    and not are_connected(before.cartoon.rig.web, 0, 1)

  // Their centers were drawn 10 pixels apart, and a seam may widen by one.
  frames = tracings(bold.cartoon)
  expect frames.size == 24
  for lines in frames {
    expect lines[0].all(point => distance_between([point], lines[1]) <= 110.0)
  }

  expect selection.arranged(with_width(:medium)).doodle == before.doodle
}

test "a cup that's made finer along with its lid is carried on to it, and keeps its color" {
  selection = Selection(cup_with_lid(), Set.of([0, 1]))
  fine = selection.arranged(with_width(:fine))
  expect fine.doodle.strokes == [
    line([(280, 273), (280, 280), (280, 360), (360, 360), (360, 280), (360, 273)], nib: :fine),
    line([(260, 273), (380, 273)], nib: :fine),
  ]
  expect colors_at(fine, [(320, 320), (270, 320)]) == [:sky, none]
  expect selection.arranged(with_width(:medium)).doodle == cup_with_lid().doodle
}

test "a lid that's made finer by itself parts from its cup, until it gets its width back" {
  selection = Selection(cup_with_lid(), Set.of([1]))
  fine = selection.arranged(with_width(:fine))
  expect fine.doodle.strokes
    == [cup_with_lid().doodle.strokes[0], line([(260, 273), (380, 273)], nib: :fine)]
  expect not are_connected(fine.cartoon.rig.web, 0, 1) and fine.patches.is_empty()
  expect selection.arranged(with_width(:medium)).doodle == cup_with_lid().doodle
}

test "a shape that another line divides keeps both its colors at any width" {
  halves = drawn([square(100, 100, 300), line([(200, 80), (200, 420)])])
    .with_fill(at(150, 250), :tomato)
    .with_fill(at(300, 250), :blue)
  restyled = Selection(halves, Set.of([each(0, 1)])).arranged(with_width(each(Nib.all)))
  expect colors_at(restyled, [(150, 250), (300, 250), (50, 250)]) == [:tomato, :blue, none]
}

test "both sides keep their color where a bolder line comes to divide a shape" {
  picture =
    drawn([square(100, 100, 300), line([(200, 110), (200, 390)])]).with_fill(at(300, 250), :blue)
  bold = Selection(picture, Set.of([1])).arranged(with_width(:bold))
  expect colors_at(bold, [(150, 250), (300, 250)]) == [:blue, :blue]
  expect colors_at(bold.with_fill(at(150, 250), :sky), [(150, 250), (300, 250)]) == [:sky, :blue]
}

test "a pocket that closes as moved lines get bolder doesn't show what they took away" {
  hook = line([(300, 400), (400, 400), (400, 500), (300, 500), (300, 412)])
  picture = drawn([square(150, 150, 200), hook, square(10, 10, 620)])
    .with_fill(at(300, 300), :tomato)
    .with_fill(at(50, 50), :lime)
  arrangement = Arrangement { ..shifted(-100, -120), nib: :bold }
  bold = Selection(picture, Set.of([0, 1])).arranged(arrangement)
  expect colors_at(bold, [(100, 100), (250, 320), (330, 200)]) == [:tomato, :lime, :lime]
  expect bold.with_fill(at(250, 320), :sky).color_at(at(330, 200)) == :lime
}
