// The picture that's being worked on.
import ./rules/doodle { Doodle, Stroke }
import ./rules/picture { Picture }

pub var picture = Picture(Doodle {})

// This counts the changes, so that a canvas needn't compare pictures to see that it's out of date.
pub var revision = 0

pub fn draw(stroke: Stroke) { show(@picture.with_stroke(stroke)) }

fn show(take next: Picture) {
  @picture = next
  @revision += 1
}
