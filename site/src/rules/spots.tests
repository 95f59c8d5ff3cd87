// Piles ink into one spot until no more is taken, and then uses the rest of the sheet.
import math { tau }
import random { Rng }
import ./doodle { Doodle, Nib, Stroke }
import ./examples { Example }
import ./handwriting { smoothed }
import ./outlines { outline }
import ./picture { Picture, Refusal }
import ./placement { Placement }
import ./selection { Arrangement, Selection }
import ./sketches { at, line }
import ./vector { Vector }

// Dabs and rubbing run out of pairs that might touch, and crisscrossing runs out of knots.
table Pile   | nib: Nib | radius: F64 | first_batch: Int {
  dabs       | :bold    | 12.0        | 64
  wide_dabs  | :bold    | 25.0        | 128
  rubbing    | :medium  | 25.0        | 256
  circling   | :bold    | 25.0        | 1024
  crisscross | :fine    | 25.0        | 512
}

fn Pile.strokes(self, edit dice: Rng, middle: Vector, count: Int) -> List<Stroke> {
  var places = List<Vector>()
  for i in 0..count {
    (angle, reach) = match self {
      :dabs | :wide_dabs => (tau * dice.float(), dice.float().sqrt())
      :rubbing => (tau * F64(i) / 2.0, 1.0)
      :circling => (0.52 * F64(i), 0.8 + 0.2 * dice.float())
      :crisscross => (tau * dice.float(), 1.0)
    }

    places.push(middle + Vector { x: angle.cos(), y: angle.sin() } * (reach * @radius))
  }

  trails = places.map(it => it.rounded()).chunks(if self is :dabs | :wide_dabs { 1 } else { count })
  trails.map(trail => Stroke { pen: :shiver, color: :ink, nib: @nib, points: smoothed(trail) })
}

// To save time, it adds ink in batches, which are halved whenever one's last line is refused.
fn piled_up(pile: Pile, middle: Vector) -> Picture {
  var dice = random.new(1), picture = Picture(Doodle {}), count = pile.first_batch
  while count > 0 {
    var batch = pile.strokes(edit dice, middle, count)
    last = batch.pop() else panic("a batch has a line")
    strokes = picture.doodle.strokes + batch
    before = if batch.is_empty() { picture } else { Picture(Doodle { strokes }) }
    picture = before.with_stroke(last) catch _ {
      count /= 2
      continue
    }
  }

  picture
}

test "however full one spot is, there's room to draw, color and rearrange the cat" {
  set_time_limit(240s)
  (pile, x, y) = each(
    (Pile.dabs, 310.0, 90.0),
    (Pile.wide_dabs, 31.0, 609.0),
    (Pile.rubbing, 583.0, 577.0),
    (Pile.circling, 95.0, 445.0),
    (Pile.crisscross, 255.0, 105.0),
  )
  spot = piled_up(pile, Vector { x, y }).doodle.strokes
  cat = Example.cat.doodle().strokes
  drawn = Picture(Doodle { strokes: spot + cat[1..] }).with_stroke(cat[0])
  colored = drawn.with_fill(at(310, 403), :white)
  chosen = Set.of(List.filled_by(cat.size, i => Size(spot.size + i)))
  smaller = Arrangement { placement: Placement { percent: 50, shift: at(100, 0) }, nib: :bold }
  expect Selection(colored, chosen).arranged(smaller).patches.map(it => it.color) == [:white]
}

fn pupil(left: Int, count: Int) -> List<Stroke> {
  List.filled_by(count, i => line([(left + i % 10 * 2, 300 + i / 10 * 2)], nib: :bold))
}

test "a full pupil can have an eye drawn close around it, but not a line through it" {
  set_time_limit(120s)
  picture = Picture(Doodle { strokes: pupil(300, 57) })
  expect picture.with_stroke(outline(:doze, "O 309 305 56 48")).doodle.strokes.size == 58
  expect picture.with_stroke(line([(100, 305), (500, 305)])) fails Refusal.too_tangled
}

test "the rest of the sheet still has a limit" {
  set_time_limit(120s)
  picture = Picture(Doodle { strokes: pupil(300, 57) + pupil(100, 52) })
  expect picture.with_stroke(line([(100, 40), (500, 40)])) fails Refusal.too_tangled
}

test "sparse ink can't pile up without end beside a full spot" {
  set_time_limit(120s)

  // Dots that are all in one place are the quickest to work out.
  full = List.filled(1415, line([(300, 300)], nib: :fine))
  dot = line([(290, 290)], nib: :fine)
  expect Picture(Doodle { strokes: full + List.filled(50, dot) }).with_stroke(dot).patches == []
  expect Picture(Doodle { strokes: full + List.filled(51, dot) })
    .with_stroke(dot) fails Refusal.too_tangled
}
