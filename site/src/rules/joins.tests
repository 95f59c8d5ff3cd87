import ./doodle { Nib }
import ./doodlings { curly_strokes }
import ./placement { Figure, Placement }
import ./sketches { Sketch, at, ink_touches, line }
import ./tracings { are_connected }
import ./web { weave }

// The strokes as a placement leaves them, or none if that's off the sheet.
fn placed(strokes: [Stroke], placement: Placement) -> List<Stroke>? {
  figure = Figure(strokes.flat_map(stroke => stroke.points))
  centered = Placement { ..placement, shift: at(320, 320).minus(figure.middle(Placement {})) }
  if not figure.fits(centered) { return none }
  strokes.map(stroke => Stroke { ..stroke, points: figure.carry(stroke.points, centered) })
}

fn resized(strokes: [Stroke], percent: Int) -> List<Stroke> {
  rejoined(placed(strokes, Placement { percent }) else panic("it fits"), find_touches(strokes))
}

test "the ends of a cup are carried on to its lid, and only once a gap would open" {
  (cup, lid) =
    (line([(280, 284), (280, 363), (360, 363), (360, 284)]), line([(260, 277), (380, 277)]))
  large_cup = line([(240, 234), (240, 248), (240, 406), (400, 406), (400, 248), (400, 234)])
  large_lid = line([(200, 234), (440, 234)])
  expect resized([cup, lid], 200) == [large_cup, large_lid]
  expect resized([lid, cup], 200) == [large_lid, large_cup]
  expect resized([cup, lid], 110).map(stroke => stroke.points.size) == [4, 2]
}

test "a corner that touched a line reaches out to it and comes back" {
  strokes = [line([(300, 300), (340, 300)]), line([(310, 340), (320, 306), (330, 340)])]
  expect resized(strokes, 300)[1]
    == line([(290, 380), (320, 278), (320, 260), (320, 278), (350, 380)])
}

test "a line that touched itself is carried on to itself, and a dot to its neighbor" {
  ring = line([(300, 300), (340, 300), (340, 340), (300, 340), (300, 307)])
  expect resized([ring], 200)[0]
    == line([(280, 294), (280, 280), (360, 280), (360, 360), (280, 360), (280, 294)])
  expect resized([line([(317, 320)]), line([(323, 320)])], 400)[0] == line([(308, 320), (332, 320)])
}

test "each stretch is traced to its own leg, though a line may pause or double back" (
  sketch: Sketch,
) {
  strokes = sketch.strokes()
  stretches = stretches_of(strokes)
  var by_leg = Map<Leg, List<Segment>>()
  for i, leg in legs_under(stretches, strokes) {
    expect leg.line == stretches[i].stroke
    by_leg.get_or_insert(leg, []).push(stretches[i].segment)
  }

  for leg, segments in by_leg { expect segments == parts_of(leg.in_strokes(strokes)) }
}

test "lines that are only moved are never carried on" (sketch: Sketch) {
  strokes = sketch.strokes()
  if strokes.is_empty() { return }
  expect resized(strokes, 100) == placed(strokes, Placement {})
}

fn check_joins(strokes: [Stroke], placement: Placement, nib: Nib? = none) {
  if strokes.is_empty() { return }
  restyled = strokes.map(stroke => Stroke { ..stroke, nib: nib else stroke.nib })
  moved = rejoined(placed(restyled, placement) else return, find_touches(strokes))
  for a, first in strokes {
    for b, second in strokes[..a] {
      // The two are woven by themselves, so that no other line can link them.
      if not are_connected(weave([second, first]), 0, 1) { continue }
      expect are_connected(weave([moved[b], moved[a]]), 0, 1)
      expect ink_touches(moved[a].points, moved[a].nib, moved[b].points, moved[b].nib, slack: 23.0)
    }
  }
}

fn placement_of(size: u8, turn: u8, is_flipped: Bool) -> Placement {
  Placement { is_flipped, percent: 25 + (Int(size) + 15) % 76 * 5 }.turned(turn)
}

test "angular lines that touched still touch" (
  sketch: Sketch,
  size: u8,
  turn: u8,
  is_flipped: Bool,
) {
  check_joins(sketch.strokes(), placement_of(size, turn, is_flipped))
}

test "curly lines that touched still touch" (seed: u32, size: u8, turn: u8, is_flipped: Bool) {
  check_joins(curly_strokes(seed), placement_of(size, turn, is_flipped))
}

test "a touch that's just as wide as the bleed holds at every angle" {
  strokes = [line([(260, 300), (380, 300)]), line([(317, 308), (317, 360)])]
  expect are_connected(weave(strokes), 0, 1)
  check_joins(strokes, Placement { is_flipped: each(false, true) }.turned(each(0..72)))
}

test "lines that touched still touch at any width" (
  sketch: Sketch,
  seed: u32,
  size: u8,
  turn: u8,
  nib: Nib,
) {
  for strokes in [sketch.strokes(), curly_strokes(seed)] {
    for placement in [Placement {}, placement_of(size, turn, false)] {
      check_joins(strokes, placement, nib: nib)
    }
  }
}
