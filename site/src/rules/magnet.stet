// A hand often stops just short of the line that it was aiming for, and all the more when that line
// is wiggling. This carries a new stroke the rest of the way.
import ./contacts { bleed }
import ./doodle { Stroke }
import ./point { pixel }
import ./segment { Segment }
import ./vector { Vector }

const reach = 8 * pixel

// The segments this close to a tip are its own line, and not something for it to join. A stroke
// with fewer than this is a detail, such as a pupil or a dash, and is left as it is.
const tip_segments = 8

// If the hand `goes_on`, the stroke is only part of a line, and its last point isn't an end.
pub fn with_ends_joined(stroke: Stroke, others: [Segment], goes_on: Bool = false) -> Stroke {
  tipped = if goes_on { stroke } else { with_tip_joined(stroke, others) }
  reversed(with_tip_joined(reversed(tipped), others))
}

fn reversed(stroke: Stroke) -> Stroke { Stroke { ..stroke, points: stroke.points.reversed() } }

fn with_tip_joined(stroke: Stroke, others: [Segment]) -> Stroke {
  own = stroke.segments()
  if own.size < tip_segments { return stroke }
  tip = own[own.size - 1].to
  nearest = (others + own[..own.size - tip_segments]).min_by(segment => segment.gap_to(tip))
    else return stroke
  if not bleed < nearest.gap_to(tip) - stroke.nib.radius <= reach { return stroke }

  // A line that ends beside another, and not pointing at it, was meant to stay apart.
  goal = nearest.closest_to(tip)
  heading = Vector.of(tip.minus(own[own.size - 3].from)).direction()
  if (Vector.of(goal.minus(tip)).direction() - heading).length() > 1.0 { return stroke }
  Stroke { ..stroke, points: stroke.points + [goal] }
}
