import ./examples { Example }
import ./sketches { Sketch, at, ink_touches, line, square }
import ./tracings { are_connected, frames, tracing }

// The farthest that any knot of a stroke gets from where it was drawn.
fn farthest(cartoon: Cartoon, stroke: Int, energy: Energy = :lively) -> Int {
  web = cartoon.rig.web
  frames(cartoon, energy)
      .flat_map(frame => web.lines[stroke].map(knot => frame[knot].distance(web.knots[knot])))
      .max()
    else 0
}

fn largest_step(before: [Point], after: [Point]) -> Int {
  List.filled_by(before.size, knot => before[knot].distance(after[knot])).max() else 0
}

test "every pen moves a line, a shape and a dot" {
  pen = each(pens.Pen.all)
  stroke = each(
    line([(50, 50), (300, 50)], pen: pen),
    square(50, 50, 40, pen: pen),
    line([(50, 50)], pen: pen),
  )
  loop_frames = frames(Cartoon([stroke]), :lively)
  expect loop_frames.any(frame => largest_step(loop_frames[0], frame) >= 5)
}

test "a small detail moves less than a big shape" {
  pen = each(pens.Pen.all)
  cartoon = Cartoon([square(50, 50, 200, pen: pen), square(400, 400, 14, pen: pen)])
  expect farthest(cartoon, 1) * 3 < farthest(cartoon, 0) * 2
}

test "a crowded line makes smaller gestures, even where its leash has room for the whole one" {
  wave = line([(50, 200), (300, 200)], pen: :ripple)
  crowded = Cartoon([wave, line([(40, 215), (310, 215)])])
  expect farthest(crowded, 0, energy: :calm) + 3 < farthest(Cartoon([wave]), 0, energy: :calm) < 30
}

test "more energy means more motion" {
  cartoon = Cartoon([square(50, 50, 200)])
  expect farthest(cartoon, 0, energy: :calm) < farthest(cartoon, 0)
  expect farthest(cartoon, 0) < farthest(cartoon, 0, energy: :wild)
}

test "the step from the last frame to the first is like any other" {
  pen = each(pens.Pen.ripple, pens.Pen.hiccup, pens.Pen.doze)
  loop_frames = frames(Cartoon([square(50, 50, 200, pen: pen)]), :lively)
  last = loop_frames.size - 1
  usual = List.filled_by(last, i => largest_step(loop_frames[i], loop_frames[i + 1])).max() else 0
  expect largest_step(loop_frames[last], loop_frames[0]) <= usual + 1
}

test "a line is carried along near where a hiccup is joined to it, and not far away" {
  sleeper = line([(50, 200), (500, 200)], pen: :doze)
  alone = Cartoon([sleeper])
  joined = Cartoon([sleeper, line([(100, 50), (100, 350)], pen: :hiccup)])
  expect height_in_leap(joined, at(104, 200)) > height_in_leap(alone, at(104, 200)) + 15
  expect height_in_leap(joined, at(452, 200)) == height_in_leap(alone, at(452, 200))
}

test "a line doesn't catch the motion of a neighbor that it isn't joined to" {
  sleeper = line([(50, 200), (300, 200)], pen: :doze)
  quiet = Cartoon([sleeper, line([(50, 212), (300, 212)], pen: :doze)])
  noisy = Cartoon([sleeper, line([(50, 212), (300, 212)], pen: :hiccup)])
  for knot in quiet.rig.web.lines[0] {
    expect noisy.frame(8, :lively)[knot] == quiet.frame(8, :lively)[knot]
  }
}

// How much of the motion that the pens and the leashes would give it a picture really has.
fn liveliness(cartoon: Cartoon, energy: Energy) -> F64 {
  var wished = 0, moved = 0
  for number, frame in frames(cartoon, energy) {
    for knot, motion in cartoon.mesh.blend(cartoon.pulls(cartoon.beats(number), energy)) {
      wished += min(motion.rounded().distance(at(0, 0)), cartoon.rig.leash(knot))
      moved += frame[knot].distance(cartoon.rig.web.knots[knot])
    }
  }

  F64(moved) / F64(wished)
}

test "lines that only cross or meet lose little of their motion to the pins" {
  (pen, nib) = (each(pens.Pen.all), each(doodle.Nib.all))
  other: List<(Int, Int)> = each(
    [(200, 100), (200, 300)],
    [(130, 130), (270, 270)],
    [(200, 60), (200, 197)],
    [(300, 200), (300, 50)],
  )
  cartoon = Cartoon([line([(100, 200), (300, 200)], pen: pen, nib: nib), line(other, nib: nib)])
  expect liveliness(cartoon, each(Energy.all)) >= 0.9
}

test "the examples lose almost none of their motion to the pins" {
  expect liveliness(Cartoon(each(Example.all).doodle().strokes), each(Energy.all)) >= 0.97
}

fn height_in_leap(cartoon: Cartoon, home: Point) -> Int {
  knot = cartoon.rig.web.knots.find(home) else panic("there's no knot there")
  home.y - cartoon.frame(8, :lively)[knot].y
}

test "in every frame, just the connected strokes touch" (
  sketch: Sketch,
  number: u8,
  energy: Energy,
) {
  strokes = sketch.strokes()
  cartoon = Cartoon(strokes)
  (web, frame) = (cartoon.rig.web, cartoon.frame(number, energy))
  moved = tracing(web, frame)
  for a, first in strokes {
    for b, second in strokes[..a] {
      if ink_touches(first.points, first.nib, second.points, second.nib) {
        expect ink_touches(moved[a], first.nib, moved[b], second.nib, slack: 2.2)
      } else if not are_connected(web, a, b) {
        expect not ink_touches(moved[a], first.nib, moved[b], second.nib)
      }
    }
  }
}
