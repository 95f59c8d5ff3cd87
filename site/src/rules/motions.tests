// Tries how the lines move on generated pictures: every pen, at any place and angle.
import math { tau }
import random
import ./cartoon { Cartoon, Energy }
import ./doodle { Stroke }
import ./gestures { spots_along }
import ./mesh { Mesh, Pull }
import ./pens { Pen }
import ./point { Point }
import ./sketches { Sketch }
import ./vector { Vector }
import ./web { weave }

type Spread = Int where 0 <= it <= 3000
type Figure = dash | ring | wedge | wave

// Where on the sheet something is drawn, and how it's turned.
data Setting { x: Spread, y: Spread, turned: u8 }

// A stroke through positions that are given in pixels from the setting's middle.
fn Setting.stroke(self, pen: Pen, places: [(F64, F64)]) -> Stroke {
  (sin, cos) = ((tau * F64(@turned) / 256.0).sin(), (tau * F64(@turned) / 256.0).cos())
  middle = Point { x: 1700 + @x, y: 1700 + @y }
  points = places.map(
    ((x, y)) => middle.plus(Vector { x: x * cos - y * sin, y: x * sin + y * cos }.rounded())
  )
  Stroke { pen, color: :ink, nib: :fine, points }
}

// It's `size` pixels long.
fn Figure.places(self, size: F64) -> List<(F64, F64)> {
  unit: List<(F64, F64)> = match self {
    :dash => [(-1.0, 0.0), (1.0, 0.0)]
    :ring =>
      List.filled_by(25, i => ((tau * F64(i % 24) / 24.0).cos(), (tau * F64(i % 24) / 24.0).sin()))
    :wedge => [(-1.0, 0.5), (0.0, -0.5), (1.0, 0.5)]
    :wave => List.filled_by(25, i => (F64(i) / 12.0 - 1.0, 0.3 * (tau * F64(i) / 24.0).sin()))
  }

  unit.map(((x, y)) => (x * size / 2.0, y * size / 2.0))
}

// For each frame of the longest loop, how far each knot of a stroke has moved, in pixels.
fn motions(cartoon: Cartoon, stroke: Int, energy: Energy) -> List<List<Vector>> {
  web = cartoon.rig.web
  List.filled_by(24, number => {
    frame = cartoon.frame(number, energy)
    web.lines[stroke].map(knot => Vector.of(frame[knot].minus(web.knots[knot])))
  })
}

fn farthest(stroke: Stroke, energy: Energy) -> F64 {
  var most = 0.0
  for frame in motions(Cartoon([stroke]), 0, energy) {
    for motion in frame { most = max(most, motion.length()) }
  }

  most
}

test "a small figure moves, but less than the same figure drawn large" (
  setting: Setting,
  pen: Pen,
  figure: Figure,
  energy: Energy,
  size: u8,
) {
  small = farthest(setting.stroke(pen, figure.places(F64(4 + size % 16))), energy)
  large = farthest(setting.stroke(pen, figure.places(F64(150 + Int(size) % 150))), energy)
  expect 0.0 < small < 0.8 * large
}

test "a small ring's wildest leap is well short of a large one's" {
  setting = Setting { x: 1333, y: 0, turned: 37 }
  expect farthest(setting.stroke(:hiccup, Figure.ring.places(18.0)), :wild) < 4.0
  expect farthest(setting.stroke(:hiccup, Figure.ring.places(206.0)), :wild) > 7.9
}

test "a figure's gestures grow with it" (setting: Setting, figure: Figure) {
  strengths = [2.0, 20.0, 50.0, 90.0].map(size => {
    spots = spots_along(setting.stroke(:doze, figure.places(size)).points)
    expect spots.all(spot => spot.strength == spots[0].strength)
    spots[0].strength
  })

  for i in 1..strengths.size { expect 0.0 < strengths[i - 1] < strengths[i] <= 1.0 }
}

// How differently two rails move, knot for knot, on average.
fn disagreement(first: [List<Vector>], second: [List<Vector>]) -> F64 {
  var total = 0.0, count = 0.0
  for number, frame in first {
    for i in 0..15 {
      total += (frame[i] - second[number][i]).length()
      count += 1.0
    }
  }

  total / count
}

test "connected lines that run close together move more alike than their pens would" (
  setting: Setting,
  first: Pen,
  second: Pen,
  energy: Energy,
  spacing: u8,
) {
  if first == second { return }

  // There's too much paper between the rails for a stitch. A bar joins them at the far end, well
  // past the knots that are compared.
  gap = 5.5 + F64(spacing % 16) / 10.0
  upper = setting.stroke(first, [(-80.0, 0.0), (80.0, 0.0)])
  lower = setting.stroke(second, [(-80.0, gap), (80.0, gap)])
  joined = Cartoon([upper, lower, setting.stroke(first, [(75.0, -10.0), (75.0, 20.0)])])
  alone = disagreement(motions(Cartoon([upper]), 0, energy), motions(Cartoon([lower]), 0, energy))
  together = disagreement(motions(joined, 0, energy), motions(joined, 1, energy))
  expect together < 0.75 * alone
}

// A pull on each knot, of up to a pixel each way.
fn random_pulls(count: Size, seed: u32) -> List<Pull> {
  var dice = random.new(seed), pulls = List<Pull>()
  for knot in 0..count {
    pulls.push(Pull {
      knot,
      motion: Vector { x: 2.0 * dice.float() - 1.0, y: 2.0 * dice.float() - 1.0 },
    })
  }

  pulls
}

test "whatever pulls on them, the closer two connected knots are, the more alike they move" (
  sketch: Sketch,
  seed: u32,
) {
  web = weave(sketch.strokes())
  blended = Mesh(web).blend(random_pulls(web.knots.size, seed))
  for a, here in web.knots {
    for b, there in web.knots[..a] {
      if web.pieces[a] != web.pieces[b] { continue }

      // It takes 12 pixels to go from one extreme to the other.
      most = 2.0 * F64((here.x - there.x).abs() + (here.y - there.y).abs()) / 120.0 + 1e-9
      expect (blended[a].x - blended[b].x).abs() <= most
        and (blended[a].y - blended[b].y).abs() <= most
    }
  }
}

test "a pull is felt by the connected knots beside it, and by none that are far or unconnected" (
  sketch: Sketch,
  choice: u16,
) {
  web = weave(sketch.strokes())
  if web.knots.is_empty() { return }
  pulled = choice % web.knots.size
  pulls = List.filled_by(web.knots.size, knot => Pull {
    knot,
    motion: Vector { x: if knot == pulled { 1.0 } else { 0.0 } },
  })

  for knot, motion in Mesh(web).blend(pulls) {
    step = web.knots[knot].minus(web.knots[pulled])
    apart = max(step.x.abs(), step.y.abs())
    if web.pieces[knot] != web.pieces[pulled] or apart >= 240 {
      expect motion == Vector {}
    } else if apart < 120 {
      expect motion.x > 0.0
    }
  }
}

test "knots that are all pulled one way move just that way" (sketch: Sketch) {
  web = weave(sketch.strokes())
  motion = Vector { x: 3.0, y: -2.0 }
  blended = Mesh(web).blend(List.filled_by(web.knots.size, knot => Pull { knot, motion }))
  expect blended.all(moved => (moved - motion).length() < 1e-9)
}
