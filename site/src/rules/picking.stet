// Which lines a tap or a loop selects. Lines are known by their places in the doodle's list.
import ./bounds { Bounds }
import ./picture { Picture }
import ./point { Point, pixel }
import ./rings { winding }
import ./segment { Segment }

// The nearest of the lines that the eraser would take. Where ink overlaps, it's the one whose
// center is nearest, and then the one on top.
pub fn line_at(picture: Picture, point: Point) -> Size? {
  brushed = picture.strokes_along(point, point)
  threads =
    picture.cartoon.rig.web.threads.filter(it => not it.is_stitch and brushed.has(it.stroke))
  nearest = try threads.min_by(thread => {
    gap = thread.segment.gap_to(point)
    (max(gap, 0), gap + thread.segment.radius, -Int(thread.stroke))
  })

  nearest.stroke
}

// The lines whose centers are wholly inside a loop. A straight step closes it.
pub fn lines_inside(picture: Picture, trail: [Point]) -> Set<Size> {
  lasso = Lasso.along(trail) else return Set()
  var inside = Set<Size>()
  for i, stroke in picture.doodle.strokes {
    if stroke.points.all(point => lasso.bounds.has(point))
        and stroke.segments().all(segment => lasso.holds(segment)) {
      inside.add(i)
    }
  }

  inside
}

data Lasso { corners: List<Point>, order: List<Size>, edges: List<Segment>, bounds: Bounds }

fn Lasso.along(trail: [Point]) -> Lasso? {
  Lasso {
    corners: trail,
    order: List.filled_by(trail.size, i => i),
    edges: List.filled_by(trail.size, i => {
      Segment { from: trail[i], to: trail[(i + 1) % trail.size], radius: 0 }
    }),
    bounds: try Bounds.around(trail),
  }
}

fn Lasso.has(self, point: Point) -> Bool { winding(@order, @corners, point) != 0 }

// A loop that overshoots its start has edges inside it, so a segment that meets one may still be
// inside all along.
fn Lasso.holds(self, segment: Segment) -> Bool {
  box = segment.bounds()
  if not @edges.any(edge => edge.bounds().overlaps(box)) { return @has(segment.from) }
  count = 2 * segment.from.distance(segment.to) / pixel + 1
  for part in 0..=count {
    if not @has(segment.from.toward(segment.to, part, count)) { return false }
  }

  true
}
