// Just enough capital letters to write the page's name.
import ./colors { Color }
import ./doodle { Stroke }
import ./outlines { outline }
import ./pens { Pen }
import ./point { Point, pixel }

// Each is 40 pixels high, and a bar separates its strokes.
table letter_paths(letter: Char) -> Str {
  'A'  => "M 0 40, L 13 0, L 26 40 | M 5 27, L 21 27"
  'C'  => "M 25 6, C 12 -8 0 6 0 20, C 0 36 14 47 25 34"
  'E'  => "M 21 0, L 0 0, L 0 40, L 21 40 | M 0 19, L 16 19"
  'H'  => "M 0 0, L 0 40 | M 23 0, L 23 40 | M 0 21, L 23 21"
  'I'  => "M 0 0, L 0 40"
  'L'  => "M 0 0, L 0 40, L 19 40"
  'N'  => "M 0 40, L 0 0, L 24 40, L 24 0"
  'O'  => "O 14 20 28 40"
  'S'  => "M 22 4, C 4 -8 -8 14 11 19, C 32 26 20 49 0 36"
  'T'  => "M 0 0, L 26 0 | M 13 0, L 13 40"
  else => panic("that letter isn't in the page's name")
}

const margin = 12 * pixel
const letter_spacing = 14 * pixel
const word_spacing = 18 * pixel

pub fn lettering(words: [(Str, Pen, Color)]) -> List<Stroke> {
  var strokes = List<Stroke>(), corner = Point { x: margin, y: margin }
  for (word, pen, color) in words {
    for letter in word.chars {
      drawn = letter_paths(letter)
        .split('|')
        .list()
        .map(path => outline(pen, path, color: color, corner: corner))
      right = drawn.flat_map(stroke => stroke.points.map(point => point.x)).max() else corner.x
      corner.x = right + letter_spacing
      strokes.extend(drawn)
    }

    corner.x += word_spacing
  }

  strokes
}
