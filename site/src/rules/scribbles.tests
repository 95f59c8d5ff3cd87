// Tries the ways that a hand can pile up ink. These have no time limit of their own on purpose:
// Stet's limit on a test's steps is what stops work that runs away, and it's the same on any
// machine.
import ./doodle { Doodle, Nib, Stroke }
import ./handwriting { smoothed }
import ./picture { Picture, Refusal }
import ./placement { Placement }
import ./selection { Arrangement, Selection }
import ./sketches { at, line }
import ./vector { Vector }

// The hand swings `across` and `down` from the middle, and each swing is `drift` below the last.
table Scribble | across: F64 | down: F64 | drift: F64 {
  rubbing      | 100.0       | 0.0       | 0.0
  shaky        | 100.0       | 2.0       | 0.2
  sweeping     | 300.0       | 0.0       | 0.0
  circling     | 10.0        | 10.0      | 0.1
  shading      | 100.0       | 3.0       | 4.0
}

// A hand makes about twelve points in a swing, and a stroke has up to 600.
fn Scribble.stroke(self, point_count: Int, y: F64, nib: Nib) -> Stroke {
  trail = List.filled_by(point_count, i => {
    angle = 0.52 * F64(i)
    drifted = y + @drift * F64(i) / 12.0
    Vector { x: 320.0 + @across * angle.sin(), y: drifted + @down * angle.cos() }.rounded()
  })

  Stroke { pen: :shiver, color: :ink, nib, points: smoothed(trail) }
}

test "however ink is piled up, each line is soon taken or refused" {
  (scribble, point_count) = (each(Scribble.all), each(200, 600))
  var picture = Picture(Doodle {})
  for y in [300.0, 305.0, 300.0] {
    picture = picture.with_stroke(scribble.stroke(point_count, y, :medium)) catch refusal {
      expect refusal == :too_tangled
      continue
    }

    expect picture.cartoon.frame(0, :lively).size > 0
  }
}

test "there's room to shade a large shape in by hand" {
  var picture = Picture(Doodle {})
  for y in [100.0, 300.0] {
    picture = picture.with_stroke(Scribble.shading.stroke(600, y, :bold))
  }

  expect picture.doodle.strokes.size == 2
}

test "a pupil of 57 dots leaves room for lines on the bare sheet, and to move one" {
  set_time_limit(120s)
  dots = List.filled_by(60, i => line([(300 + i % 10 * 2, 300 + i / 10 * 2)], nib: :bold))
  var picture = Picture(Doodle { strokes: dots[..56] }).with_stroke(dots[56])
  for dot in dots[57..] { expect picture.with_stroke(dot) fails Refusal.too_tangled }

  levels = List.filled_by(14, i => line([(100, 40 + 15 * i), (500, 40 + 15 * i)]))
  for level in levels { picture = picture.with_stroke(level) }
  up = Arrangement { placement: Placement { shift: at(0, -1) } }
  expect Selection(picture, Set.of([57])).arranged(up).doodle.strokes[57..]
    == [line([(100, 39), (500, 39)])] + levels[1..]
}
