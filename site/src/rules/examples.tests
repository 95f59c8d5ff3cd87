import ./pens { Pen }
import ./picture { Picture }

test "each example uses every pen, and holds each of its colors in a separate area" {
  doodle = each(Example.all).doodle()
  picture = Picture(doodle)
  for fill in doodle.fills { expect picture.color_at(fill.at) == fill.color }
  expect Pen.all.all(pen => doodle.strokes.any(stroke => stroke.pen == pen))
}

test "any change makes an example the doodler's own" {
  picture = Picture(each(Example.all).doodle())
  (doodle, first) = (picture.doodle, Set.of([Size(0)]))
  expect not is_own_work(doodle) and not is_own_work(Doodle {})
  expect is_own_work(picture.with_fill(doodle.fills[0].at, :pine).doodle)
  expect is_own_work(picture.with_pen(first, :hiccup).doodle)
  expect is_own_work(picture.without(first).doodle)
}
