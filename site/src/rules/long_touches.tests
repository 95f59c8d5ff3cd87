// Tries lines that touch all along, as they do in a thickened outline or a solid patch.
import math { tau }
import random { Rng }
import ./cartoon { Cartoon, Energy }
import ./doodle { Nib, Stroke }
import ./doodlings { curly_strokes }
import ./gaps { widening }
import ./outlines { outline }
import ./pens { Pen }
import ./point { Point, pixel }
import ./sketches { Sketch, line }
import ./vector { Vector }

fn frames(cartoon: Cartoon, energy: Energy) -> List<List<Point>> {
  List.filled_by(cartoon.frame_count, number => cartoon.frame(number, energy))
}

fn widening_of(strokes: [Stroke], energy: Energy) -> F64 {
  cartoon = Cartoon(strokes)
  widening(cartoon.rig.web, frames(cartoon, energy))
}

// Two bold lines, whose ink overlaps by a pixel if the lower is at 312.
fn bar(lower: Int = 312) -> List<Stroke> {
  [
    line([(120, 300), (520, 300)], pen: :hiccup, nib: :bold),
    line([(120, lower), (520, lower)], pen: :ripple, nib: :bold),
  ]
}

fn rings() -> List<Stroke> {
  [
    outline(:ripple, "O 320 320 300 300", nib: :bold),
    outline(:ripple, "O 320 320 276 276", nib: :bold),
  ]
}

fn hairpin() -> List<Stroke> {
  [line([(120, 300), (520, 300), (520, 312), (120, 312)], pen: :ripple, nib: :bold)]
}

test "a bar of two pens stays shut" { expect widening_of(bar(), each(Energy.all)) <= 1.0 }

test "two rings of one pen stay shut" { expect widening_of(rings(), each(Energy.all)) <= 1.0 }

test "a stroke that doubles back stays shut" {
  expect widening_of(hairpin(), each(Energy.all)) <= 1.0
}

fn toward(angle: F64) -> Vector { Vector { x: angle.cos(), y: angle.sin() } }

// A bending path, about 160 pixels long, for lines to run beside.
data Track { start: Vector, angle: F64, bend: F64 }

fn Track.place(self, along: F64, aside: F64) -> Point {
  (ahead, sideways) = (toward(@angle), toward(@angle + tau / 4.0))
  (@start + ahead * (160.0 * along) + sideways * (aside + @bend * (5.0 * along).sin())).rounded()
}

fn stroke_through(edit dice: Rng, points: [Point], nib: Nib) -> Stroke {
  Stroke { pen: Pen.all[dice.below(4)], color: :ink, nib, points }
}

// Lines side by side, from well overlapped to just apart. They aren't quite parallel, and some are
// one stroke that turns back.
fn bundle(edit dice: Rng, track: Track) -> List<Stroke> {
  var strokes = List<Stroke>(), edge = 0.0
  for _ in 0..2 + dice.below(4) {
    before = if dice.below(3) == 0 { strokes.pop() } else { none }
    nib = before?.nib else Nib.all[dice.below(3)]
    radius = F64(nib.radius) / F64(pixel)
    middle = edge
      + radius
      + (if strokes.is_empty() and before is none { 0.0 } else { 5.0 * dice.float() - 3.0 })
    (slant, count) = (4.0 * dice.float() - 2.0, 8 + dice.below(30))
    var points = List.filled_by(count + 1, i => {
      along = F64(i) / F64(count)
      track.place(along, middle + slant * (along - 0.5))
    })

    if dice.below(2) == 0 { points.reverse() }
    if before is some(stroke) { points = stroke.points + points }
    strokes.push(stroke_through(edit dice, points, nib))
    edge = middle + radius
  }

  strokes
}

// A line across a bundle tugs at it, and a dot beside it shortens the leash on one side.
fn busy_bundle(seed: u32) -> List<Stroke> {
  var dice = random.new(seed)
  track = Track {
    start: Vector { x: 320.0, y: 320.0 },
    angle: tau * dice.float(),
    bend: 14.0 * dice.float(),
  }

  var strokes = bundle(edit dice, track)
  for _ in 0..dice.below(3) {
    across = [track.place(dice.float(), -40.0), track.place(dice.float(), 60.0 * dice.float())]
    strokes.push(stroke_through(edit dice, across, Nib.all[dice.below(3)]))
  }

  for _ in 0..dice.below(3) {
    dot = track.place(dice.float(), -4.0 - 6.0 * dice.float())
    strokes.push(stroke_through(edit dice, [dot], :fine))
  }

  strokes
}

test "lines that run side by side stay shut, whatever their pens, widths and neighbors" (
  seed: u32,
  energy: Energy,
) {
  set_time_limit(120s)
  expect widening_of(busy_bundle(seed), energy) <= 1.0
}

test "wherever curls touch, they stay shut" (seed: u32, energy: Energy) {
  expect widening_of(curly_strokes(seed), energy) <= 1.0
}

test "wherever angular strokes touch, they stay shut" (sketch: Sketch, number: u8, energy: Energy) {
  set_time_limit(120s)
  cartoon = Cartoon(sketch.strokes())
  expect widening(cartoon.rig.web, [cartoon.frame(number, energy)]) <= 1.0
}
