// Tries lines that touch all along, as they do in a thickened outline or a solid patch.
import math { tau }
import random { Rng }
import ./areas { color_at }
import ./cartoon { Cartoon, Energy }
import ./doodle { Doodle, Nib, Stroke }
import ./doodlings { curly_strokes }
import ./gaps { widening }
import ./outlines { outline }
import ./pens { Pen }
import ./picture { Picture }
import ./point { Point, pixel }
import ./sketches { Sketch, at, distance_between, line, stroke_through, toward }
import ./tracings { frames }
import ./vector { Vector }

fn widening_of(strokes: [Stroke], energy: Energy) -> F64 {
  cartoon = Cartoon(strokes)
  widening(cartoon.rig.web, frames(cartoon, energy))
}

// Two bold lines, whose ink overlaps by a pixel if the lower is at 312.
fn bar(lower: Int = 312) -> List<Stroke> {
  [
    line([(120, 300), (520, 300)], pen: :hiccup, nib: :bold),
    line([(120, lower), (520, lower)], pen: :ripple, nib: :bold),
  ]
}

fn rings() -> List<Stroke> {
  [
    outline(:ripple, "O 320 320 300 300", nib: :bold),
    outline(:ripple, "O 320 320 276 276", nib: :bold),
  ]
}

fn hairpin() -> List<Stroke> {
  [line([(120, 300), (520, 300), (520, 312), (120, 312)], pen: :ripple, nib: :bold)]
}

test "a bar of two pens stays shut" { expect widening_of(bar(), each(Energy.all)) <= 1.0 }

test "two rings of one pen stay shut" { expect widening_of(rings(), each(Energy.all)) <= 1.0 }

test "a stroke that doubles back stays shut" {
  expect widening_of(hairpin(), each(Energy.all)) <= 1.0
}

// A stroke's points in one frame.
fn traced(cartoon: Cartoon, stroke: Int, frame: [Point]) -> List<Point> {
  cartoon.rig.web.lines[stroke].map(knot => frame[knot])
}

test "the bar wiggles as one bar: it moves, bends and stays as thick" {
  cartoon = Cartoon(bar())
  homes = traced(cartoon, 0, cartoon.rig.web.knots)
  var farthest = 0, most_bent = 0.0
  for frame in frames(cartoon, :lively) {
    upper = traced(cartoon, 0, frame)
    for i, point in upper {
      farthest = max(farthest, point.distance(homes[i]))
      most_bent = max(most_bent, distance_between([point], [upper[0], upper[upper.size - 1]]))
    }

    expect distance_between(upper, traced(cartoon, 1, frame)) >= F64(10 * pixel)
  }

  expect cartoon.frame_count == 24 and farthest >= 2 * pixel and most_bent >= F64(2 * pixel)
}

test "the color in two rings shows only inside the inner one" {
  picture = Picture(Doodle { strokes: rings() }).with_fill(at(320, 320), :tomato)
  for frame in frames(picture.cartoon, each(Energy.all)) {
    expect color_at(picture.patches, frame, at(320, 320)) == :tomato
    for point in traced(picture.cartoon, 1, frame) {
      beyond = (Vector.of(point.minus(at(320, 320))).direction() * 6.5).rounded()
      expect color_at(picture.patches, frame, point.plus(beyond)) is none
    }
  }
}

test "lines with 6 pixels of paper between them aren't joined, and never meet" {
  cartoon = Cartoon(bar(lower: 319))
  web = cartoon.rig.web
  expect web.meetings().is_empty() and cartoon.rig.pins.is_empty()
  for frame in frames(cartoon, :wild) {
    for knot, home in web.knots { expect frame[knot].distance(home) <= 2 * pixel }
    expect distance_between(traced(cartoon, 0, frame), traced(cartoon, 1, frame)) >= F64(15 * pixel)
  }
}

// A bending path, about 160 pixels long, for lines to run beside.
data Track { start: Vector, angle: F64, bend: F64 }

fn Track.place(self, along: F64, aside: F64) -> Point {
  (ahead, sideways) = (toward(@angle), toward(@angle + tau / 4.0))
  (@start + ahead * (160.0 * along) + sideways * (aside + @bend * (5.0 * along).sin())).rounded()
}

// Lines side by side, from well overlapped to just apart. They aren't quite parallel, and some are
// one stroke that turns back.
fn bundle(edit dice: Rng, track: Track) -> List<Stroke> {
  var strokes = List<Stroke>(), edge = 0.0
  for _ in 0..2 + dice.below(4) {
    before = if dice.below(3) == 0 { strokes.pop() } else { none }
    nib = before?.nib else Nib.all[dice.below(3)]
    radius = F64(nib.radius) / F64(pixel)
    middle = edge
      + radius
      + (if strokes.is_empty() and before is none { 0.0 } else { 5.0 * dice.float() - 3.0 })
    (slant, count) = (4.0 * dice.float() - 2.0, 8 + dice.below(30))
    var points = List.filled_by(count + 1, i => {
      along = F64(i) / F64(count)
      track.place(along, middle + slant * (along - 0.5))
    })

    if dice.below(2) == 0 { points.reverse() }
    if before is some(stroke) { points = stroke.points + points }
    strokes.push(stroke_through(edit dice, points, nib))
    edge = middle + radius
  }

  strokes
}

// A line across a bundle tugs at it, and a dot beside it shortens the leash on one side.
fn busy_bundle(seed: u32) -> List<Stroke> {
  var dice = random.new(seed)
  track = Track {
    start: Vector { x: 320.0, y: 320.0 },
    angle: tau * dice.float(),
    bend: 14.0 * dice.float(),
  }

  var strokes = bundle(edit dice, track)
  for _ in 0..dice.below(3) {
    across = [track.place(dice.float(), -40.0), track.place(dice.float(), 60.0 * dice.float())]
    strokes.push(stroke_through(edit dice, across, Nib.all[dice.below(3)]))
  }

  for _ in 0..dice.below(3) {
    dot = track.place(dice.float(), -4.0 - 6.0 * dice.float())
    strokes.push(stroke_through(edit dice, [dot], :fine))
  }

  strokes
}

test "lines that run side by side stay shut, whatever their pens, widths and neighbors" (
  seed: u32,
  energy: Energy,
) {
  set_time_limit(120s)
  expect widening_of(busy_bundle(seed), energy) <= 1.0
}

test "a seam stays shut right up to where its stroke turns back" {
  expect widening_of(busy_bundle(4_230_152_000), :wild) <= 1.0
}

// How far a line gets from any shape that it could have by just sliding and turning, in pixels.
fn flexing(cartoon: Cartoon, stroke: Int) -> F64 {
  homes = traced(cartoon, stroke, cartoon.rig.web.knots)
  var most = 0.0
  for frame in frames(cartoon, :lively) {
    moved = traced(cartoon, stroke, frame)
    for i in 0..homes.size {
      (was, now) = (seen_from_start(homes, i), seen_from_start(moved, i))
      most = max(most, (now - was).length())
    }
  }

  most
}

// Where a point is, as seen by someone at the line's start who faces its middle.
fn seen_from_start(points: [Point], i: Int) -> Vector {
  ahead = Vector.of(points[points.size / 2].minus(points[0])).direction()
  offset = Vector.of(points[i].minus(points[0]))
  Vector { x: offset.dot(ahead), y: offset.dot(Vector { x: -ahead.y, y: ahead.x }) }
}

test "rings, a hairpin and a solid patch still bend, in any pen" {
  patch = List.filled_by(12, i => line([(100, 100 + 12 * i), (300, 100 + 12 * i)], nib: :bold))
  pen = each(Pen.all)
  cartoon = Cartoon(each(rings(), hairpin(), patch).map(stroke => Stroke { ..stroke, pen }))
  expect flexing(cartoon, 0) >= 2.0
}

test "wherever curls touch, they stay shut" (seed: u32, energy: Energy) {
  expect widening_of(curly_strokes(seed), energy) <= 1.0
}

test "wherever angular strokes touch, they stay shut" (sketch: Sketch, number: u8, energy: Energy) {
  set_time_limit(120s)
  cartoon = Cartoon(sketch.strokes())
  expect widening(cartoon.rig.web, [cartoon.frame(number, energy)]) <= 1.0
}

test "ripples side by side never cancel out, wherever each starts and whichever way it goes" (
  shift: u8,
  overlap: u8,
  nib: Nib,
  is_drawn_back: Bool,
) {
  y = 300 + overlap % (2 * nib.radius / pixel + 3)
  ends: List<(Int, Int)> = [(100 + shift % 70, y), (520 + shift % 70, y)]
  cartoon = Cartoon([
    line([(100, 300), (520, 300)], pen: :ripple, nib: nib),
    line(if is_drawn_back { ends.reversed() } else { ends }, pen: :ripple, nib: nib),
  ])

  // A ripple by itself is about 8 pixels from crest to trough.
  for frame in frames(cartoon, :lively) {
    heights = traced(cartoon, 1, frame).filter(point => 2500 < point.x < 3500).map(point => point.y)
    expect heights.any(high => heights.any(low => low - high >= 6 * pixel))
  }
}

test "a patch that's inked back and forth with a ripple has a wavy edge" {
  corners = List.filled_by(14, i => (if (i + 1) % 4 < 2 { 200 } else { 380 }, 400 + i / 2 * 11))
  cartoon = Cartoon([line(corners, pen: :ripple, nib: :bold)])
  for frame in frames(cartoon, :lively) {
    edge = traced(cartoon, 0, frame)[5..25].map(point => point.y)
    expect edge.any(high => edge.any(low => low - high >= 6 * pixel))
  }
}

// How much color would show where a stroke has crossed the one that was drawn just above it.
fn overshoot(cartoon: Cartoon, upper: Int, lower: Int, frame: [Point]) -> F64 {
  above = traced(cartoon, upper, frame)
  var most = 0.0
  for point in traced(cartoon, lower, frame) {
    nearest = above.min_by(other => (other.x - point.x).abs()) else panic("a line has knots")
    if point.y < nearest.y { most = max(most, distance_between([point], above)) }
  }

  max(most - F64(2 * Nib.fine.radius), 0.0) / F64(pixel)
}

test "a band that drags one side of a narrow strip about lets at most a pixel of its color out" {
  (y, pen, lower_pen) = (each(306, 309, 310), each(Pen.all), each(Pen.all))
  strip = [
    line([(200, y), (400, y)], pen: pen, nib: :fine),
    line([(200, y + 6), (400, y + 6)], pen: lower_pen, nib: :fine),
    line([(200, y), (200, y + 6)], nib: :fine),
    line([(400, y), (400, y + 6)], nib: :fine),
  ]
  band = [9, 23, 37].map(rise => line([(230, y - rise), (370, y - rise)], pen: :ripple, nib: :bold))
  cartoon = Cartoon(strip[..] + band)
  for frame in frames(cartoon, :wild) { expect overshoot(cartoon, 0, 1, frame) <= 1.0 }
}
