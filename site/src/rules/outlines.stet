// Reads the drawings that come with the page, which are written much as SVG's paths are.
import math { tau }
import ./colors { Color }
import ./doodle { Nib, Stroke }
import ./handwriting { bezier }
import ./pens { Pen }
import ./point { Point }
import ./vector { Vector }

// The path is in pixels from `corner`, with a comma between its steps:
//
//     M x y              starts here
//     L x y              goes straight there
//     C x y x y x y      curves there, by way of two handles
//     O x y width height is a whole oval around that center
pub fn outline(
  pen: Pen,
  path: Str,
  color: Color = :ink,
  nib: Nib = :medium,
  corner: Point = Point { x: 0, y: 0 },
) -> Stroke {
  var places = List<Vector>()
  for step in path.split(',') {
    words = step.words().list()
    numbers = words[1..].map(word => word.to_float() else panic("a path has numbers"))
    given =
      List.filled_by(numbers.size / 2, i => Vector { x: numbers[2 * i], y: numbers[2 * i + 1] })
    match words[0] {
      "M" | "L" => places.push(given[0])
      "C" => places.append(bezier(places[places.size - 1], given[0], given[1], given[2]))
      "O" => places.append(oval(given[0], given[1]))
      else => panic("a path's steps are M, L, C and O")
    }
  }

  Stroke { pen, color, nib, points: places.map(place => corner.plus(place.rounded())) }
}

fn oval(center: Vector, size: Vector) -> List<Vector> {
  count = ((size.x + size.y) / 3.0).to_int_clamped(12, 400)
  List.filled_by(count + 1, i => {
    angle = tau * F64(i % count) / F64(count)
    center + Vector { x: size.x * angle.cos(), y: size.y * angle.sin() } / 2.0
  })
}
