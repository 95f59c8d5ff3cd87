// Tries the limit on ink: with new lines, with rearranged ones, and with one spot that's full.
import math { tau }
import random { Rng }
import ./doodle { Nib }
import ./examples { Example }
import ./handwriting { smoothed }
import ./outlines { outline }
import ./placement { Placement }
import ./selection { Arrangement, Selection }
import ./sketches { at, drawn, line, toward }
import ./vector { Vector }

// A zigzag of 180 passes, which crosses one that's turned the other way 32,400 times.
fn wide_hatching(is_turned: Bool) -> Stroke {
  corners = List.filled_by(181, i => (10 + 3 * i, if i % 2 == 0 { 0 } else { 560 }))
  line(corners.map(((x, y)) => if is_turned { (y, x) } else { (x, y) }), nib: :fine)
}

test "a line is refused if it would make the picture too tangled" {
  set_time_limit(60s)
  hatched = drawn([]).with_stroke(wide_hatching(false))
  expect hatched.with_stroke(wide_hatching(true)) fails Refusal.too_tangled
}

// It goes back and forth over the same 200 pixels.
fn rubbing(passes: Int, y: Int) -> Stroke {
  line(List.filled_by(passes + 1, i => (200 + 200 * (i % 2), y)))
}

test "a line is refused if it goes over one place so often that the page would freeze" {
  set_time_limit(60s)
  expect drawn([]).with_stroke(rubbing(300, 300)) fails Refusal.too_tangled
}

test "a dot is refused if so many touch that their stitches would freeze the page" {
  set_time_limit(60s)
  dots = List.filled_by(70, i => line([(100 + 7 * i % 19, 100 + 11 * i % 17)], nib: :bold))
  expect drawn(dots[1..]).with_stroke(dots[0]) fails Refusal.too_tangled
}

test "two rubbed lines that touch all along don't hang the page" {
  picture = drawn([rubbing(40, 300), rubbing(40, 305)])
  expect picture.cartoon.rig.web.threads.count(thread => thread.is_stitch) == 1
}

// The hand swings `across` and `down` from the middle, and each swing is `drift` below the last.
table Scribble | across: F64 | down: F64 | drift: F64 {
  rubbing      | 100.0       | 0.0       | 0.0
  shaky        | 100.0       | 2.0       | 0.2
  sweeping     | 300.0       | 0.0       | 0.0
  circling     | 10.0        | 10.0      | 0.1
  shading      | 100.0       | 3.0       | 4.0
}

// A hand makes about twelve points in a swing, and a stroke has up to 600.
fn Scribble.stroke(self, point_count: Int, y: F64, nib: Nib) -> Stroke {
  trail = List.filled_by(point_count, i => {
    angle = 0.52 * F64(i)
    drifted = y + @drift * F64(i) / 12.0
    Vector { x: 320.0 + @across * angle.sin(), y: drifted + @down * angle.cos() }.rounded()
  })

  Stroke { pen: :shiver, color: :ink, nib, points: smoothed(trail) }
}

// This and the next have no time limit of their own on purpose: Stet's limit on a test's steps is
// what stops work that runs away, and it's the same on any machine.
test "however ink is piled up, each line is soon taken or refused" {
  (scribble, point_count) = (each(Scribble.all), each(200, 600))
  var picture = drawn([])
  for y in [300.0, 305.0, 300.0] {
    picture = picture.with_stroke(scribble.stroke(point_count, y, :medium)) catch refusal {
      expect refusal == :too_tangled
      continue
    }

    expect picture.cartoon.frame(0, :lively).size > 0
  }
}

test "there's room to shade a large shape in by hand" {
  var picture = drawn([])
  for y in [100.0, 300.0] {
    picture = picture.with_stroke(Scribble.shading.stroke(600, y, :bold))
  }

  expect picture.doodle.strokes.size == 2
}

// A zigzag of 105 passes, with nearly 10,000 knots. Two that cross have 11,000 more.
fn narrow_hatching(left: Int) -> Stroke {
  line(List.filled_by(106, i => (left + 3 * i, if i % 2 == 0 { 40 } else { 600 })), nib: :fine)
}

test "a change is refused if it would make too many knots" {
  set_time_limit(120s)
  selection = Selection(drawn([narrow_hatching(0), narrow_hatching(325)]), Set.of([1]))
  across = Placement { degrees: 90, shift: at(-202, 0) }
  expect selection.arranged(Arrangement { placement: across }) fails Refusal.too_tangled
}

test "dots that would all be stitched to each other are refused before they freeze the page" {
  dots = List.filled_by(400, i => line([(100 + i % 20 * 16, 100 + i / 20 * 16)], nib: :bold))
  selection = Selection(drawn(dots), Set.of(List.filled_by(400, i => Size(i))))
  expect selection.arranged(Arrangement {
    placement: Placement { percent: 25 },
  }) fails Refusal.too_tangled
}

test "a width that would stitch too many dots to each other is refused" {
  dots = List.filled_by(400, i => line([(100 + i % 20 * 4, 100 + i / 20 * 4)], nib: :fine))
  selection = Selection(drawn(dots), Set.of(List.filled_by(400, i => Size(i))))
  expect selection.arranged(Arrangement { nib: :bold }) fails Refusal.too_tangled
}

// Dabs and rubbing run out of pairs that might touch, and crisscrossing runs out of knots.
table Pile   | nib: Nib | radius: F64 | first_batch: Int {
  dabs       | :bold    | 12.0        | 64
  wide_dabs  | :bold    | 25.0        | 128
  rubbing    | :medium  | 25.0        | 256
  circling   | :bold    | 25.0        | 1024
  crisscross | :fine    | 25.0        | 512
}

fn Pile.strokes(self, edit dice: Rng, middle: Vector, count: Int) -> List<Stroke> {
  var places = List<Vector>()
  for i in 0..count {
    (angle, reach) = match self {
      :dabs | :wide_dabs => (tau * dice.float(), dice.float().sqrt())
      :rubbing => (tau * F64(i) / 2.0, 1.0)
      :circling => (0.52 * F64(i), 0.8 + 0.2 * dice.float())
      :crisscross => (tau * dice.float(), 1.0)
    }

    places.push(middle + toward(angle) * (reach * @radius))
  }

  trails = places.map(it => it.rounded()).chunks(if self is :dabs | :wide_dabs { 1 } else { count })
  trails.map(trail => Stroke { pen: :shiver, color: :ink, nib: @nib, points: smoothed(trail) })
}

// Piles ink into one spot until no more is taken. To save time, it adds ink in batches, which are
// halved whenever one's last line is refused.
fn piled_up(pile: Pile, middle: Vector) -> Picture {
  var dice = random.new(1), picture = drawn([]), count = pile.first_batch
  while count > 0 {
    var batch = pile.strokes(edit dice, middle, count)
    last = batch.pop() else panic("a batch has a line")
    strokes = picture.doodle.strokes + batch
    before = if batch.is_empty() { picture } else { drawn(strokes) }
    picture = before.with_stroke(last) catch _ {
      count /= 2
      continue
    }
  }

  picture
}

test "however full one spot is, there's room to draw, color and rearrange the cat" {
  set_time_limit(240s)
  (pile, x, y) = each(
    (Pile.dabs, 310.0, 90.0),
    (Pile.wide_dabs, 31.0, 609.0),
    (Pile.rubbing, 583.0, 577.0),
    (Pile.circling, 95.0, 445.0),
    (Pile.crisscross, 255.0, 105.0),
  )
  spot = piled_up(pile, Vector { x, y }).doodle.strokes
  cat = Example.cat.doodle().strokes
  inked = drawn(spot + cat[1..]).with_stroke(cat[0])
  colored = inked.with_fill(at(310, 403), :white)
  chosen = Set.of(List.filled_by(cat.size, i => Size(spot.size + i)))
  smaller = Arrangement { placement: Placement { percent: 50, shift: at(100, 0) }, nib: :bold }
  expect Selection(colored, chosen).arranged(smaller).patches.map(it => it.color) == [:white]
}

fn pupil(left: Int, count: Int) -> List<Stroke> {
  List.filled_by(count, i => line([(left + i % 10 * 2, 300 + i / 10 * 2)], nib: :bold))
}

test "a pupil of 57 dots leaves room for lines on the bare sheet, and to move one" {
  set_time_limit(120s)
  dots = pupil(300, 60)
  var picture = drawn(dots[..56]).with_stroke(dots[56])
  for dot in dots[57..] { expect picture.with_stroke(dot) fails Refusal.too_tangled }

  levels = List.filled_by(14, i => line([(100, 40 + 15 * i), (500, 40 + 15 * i)]))
  for level in levels { picture = picture.with_stroke(level) }
  up = Arrangement { placement: Placement { shift: at(0, -1) } }
  expect Selection(picture, Set.of([57])).arranged(up).doodle.strokes[57..]
    == [line([(100, 39), (500, 39)])] + levels[1..]
}

test "a full pupil can have an eye drawn close around it, but not a line through it" {
  set_time_limit(120s)
  picture = drawn(pupil(300, 57))
  expect picture.with_stroke(outline(:doze, "O 309 305 56 48")).doodle.strokes.size == 58
  expect picture.with_stroke(line([(100, 305), (500, 305)])) fails Refusal.too_tangled
}

test "the rest of the sheet still has a limit" {
  set_time_limit(120s)
  picture = drawn(pupil(300, 57) + pupil(100, 52))
  expect picture.with_stroke(line([(100, 40), (500, 40)])) fails Refusal.too_tangled
}

test "sparse ink can't pile up without end beside a full spot" {
  set_time_limit(120s)

  // Dots that are all in one place are the quickest to work out.
  full = List.filled(1415, line([(300, 300)], nib: :fine))
  dot = line([(290, 290)], nib: :fine)
  expect drawn(full + List.filled(50, dot)).with_stroke(dot).patches == []
  expect drawn(full + List.filled(51, dot)).with_stroke(dot) fails Refusal.too_tangled
}
