// The picture that's being worked on.
import widgets/toasts
import ./rules/doodle { Doodle, Stroke }
import ./rules/picture { Picture, Refusal }
import ./rules/colors { Color }
import ./rules/pens { Pen }
import ./rules/point { Point }

pub var picture = Picture(Doodle {})

// This counts the changes, so that a canvas needn't compare pictures to see that it's out of date.
pub var revision = 0

pub fn draw(stroke: Stroke) { show(@picture.with_stroke(stroke)) }

pub fn pour(at: Point, color: Color?) {
  show(@picture.with_fill(at, color)) catch refusal { toasts.show(explanation(refusal)) }
}

pub fn erase(strokes: Set<Size>) { show(@picture.without(strokes)) }
pub fn swap_pen(strokes: Set<Size>, pen: Pen) { show(@picture.with_pen(strokes, pen)) }

table explanation(refusal: Refusal) -> Str {
  :on_a_line    => "That's a line. Tap inside a shape to color it."
  :not_enclosed => "The color would leak out there. Close the shape first."
}

fn show(take next: Picture) {
  @picture = next
  @revision += 1
}
