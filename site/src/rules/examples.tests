import ./pens { Pen }
import ./picture { Picture }

test "each example uses every pen, and holds each of its colors in a separate area" {
  doodle = each(Example.all).doodle()
  picture = Picture(doodle)
  for fill in doodle.fills { expect picture.color_at(fill.at) == fill.color }
  expect Pen.all.all(pen => doodle.strokes.any(stroke => stroke.pen == pen))
}
