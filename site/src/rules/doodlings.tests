// Tries the page's rules on whole loops of hand-like doodles, against measurements that share no
// code with it. The generated sketches elsewhere are straight and angular, and these are curly.
import random
import ./cartoon { Cartoon }
import ./doodle { Nib, Stroke }
import ./handwriting { smoothed }
import ./pens { Pen }
import ./point { Point }
import ./sketches { distance_between, ink_touches, toward }
import ./tracings { are_connected, tracings }
import ./vector { Vector }

pub fn curly_strokes(seed: Int) -> List<Stroke> {
  var dice = random.new(seed), strokes = List<Stroke>()
  for _ in 0..6 {
    var place = Vector { x: 250.0 + 110.0 * dice.float(), y: 250.0 + 110.0 * dice.float() }
    var angle = 7.0 * dice.float(), trail = List<Point>()
    for _ in 0..1 + dice.below(10) {
      trail.push(place.rounded())
      angle += 1.6 * dice.float() - 0.6
      place += toward(angle) * 11.0
    }

    (pen, nib) = (Pen.all[dice.below(4)], Nib.all[dice.below(3)])
    strokes.push(Stroke { pen, color: :ink, nib, points: smoothed(trail) })
  }

  strokes
}

test "strokes that touch in the original touch in every frame" {
  strokes = curly_strokes(each(0..60))
  frames = tracings(Cartoon(strokes))
  for a, first in strokes {
    for b, second in strokes[..a] {
      if not ink_touches(first.points, first.nib, second.points, second.nib) { continue }
      for moved in frames {
        expect ink_touches(moved[a], first.nib, moved[b], second.nib, slack: 2.2)
      }
    }
  }
}

test "no point strays more than a third of the way to an unconnected stroke" {
  strokes = curly_strokes(each(0..60))
  cartoon = Cartoon(strokes)
  (web, frames) = (cartoon.rig.web, tracings(cartoon))
  for a, knots in web.lines {
    for b, neighbor in strokes {
      if are_connected(web, a, b) { continue }
      for i, knot in knots {
        home = web.knots[knot]
        gap = distance_between([home], neighbor.points)
          - F64(strokes[a].nib.radius + neighbor.nib.radius)

        // Rounding is worth less than a tenth of a pixel here.
        for moved in frames {
          expect distance_between([home], [moved[a][i]]) <= gap / 3.0 + 1.0
        }
      }
    }
  }
}
