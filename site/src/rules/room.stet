// How much ink a picture has room for. One small spot can reach a limit by itself. So a change may
// go past a limit if it doesn't crowd the busiest spot further, and all the rest is within half.
import ./bounds { Bounds, overlap_more_than }
import ./contacts { all_overlaps, touching_box }
import ./doodle { sheet_size }
import ./point { Point, pixel }
import ./segment { Segment }
import ./web { Web }

// Each new line means working out the whole picture again, and at either limit that takes a few
// seconds. Going over one place again and again adds few knots, but many pairs of threads that
// might touch. The cat has about 1,100 knots and 3,000 such pairs.
const most_knots = 30_000
const most_near_pairs = 1_000_000

// A line that crosses open paper, or a few other lines, adds far fewer than this for each segment.
const most_sparse_pairs = 50

// These two ask whether a web may grow to have these `segments`, which include its own.
pub fn has_too_many_pairs(web: Web, segments: [Segment]) -> Bool {
  boxes = segments.map(touching_box)
  if not overlap_more_than(boxes, most_near_pairs) { return false }
  spot = busiest_spot(web)
  overlap_more_than(boxes.filter(box => not spot.holds(box)), most_near_pairs / 2)
    or is_crowded_further(spot, web, segments)
}

pub fn has_too_many_knots(web: Web, segments: [Segment], knots: [Point]) -> Bool {
  if knots.size <= most_knots { return false }
  spot = busiest_spot(web)
  knots.count(knot => not spot.has(knot)) > most_knots / 2
    or is_crowded_further(spot, web, segments)
}

fn is_crowded_further(spot: Bounds, web: Web, segments: [Segment]) -> Bool {
  before = boxes_in(spot, web.threads.map(thread => thread.segment))
  after = boxes_in(spot, segments)
  added = after.size - before.size
  added > 0 and overlap_more_than(after, all_overlaps(before).size + most_sparse_pairs * added)
}

fn boxes_in(spot: Bounds, segments: [Segment]) -> List<Bounds> {
  segments.map(touching_box).filter(box => box.overlaps(spot))
}

// Wherever a spot that's 50 pixels across is, a square of these cells goes around it.
const cell_size = 10 * pixel
const spot_cells = 6
const cell_count = sheet_size / cell_size + 1

// The widest ink reaches this far past its knots, with its bleed.
const spot_margin = 8 * pixel

// The square where threads run through the most knots.
fn busiest_spot(web: Web) -> Bounds {
  var visits = List.filled(cell_count, List.filled(cell_count, 0))
  for thread in web.threads {
    for knot in thread.knots {
      visits[web.knots[knot].y / cell_size][web.knots[knot].x / cell_size] += 1
    }
  }

  var most = 0, left = 0, top = 0
  for row in 0..=cell_count - spot_cells {
    for column in 0..=cell_count - spot_cells {
      count = visits[row..row + spot_cells].sum(cells => cells[column..column + spot_cells].sum())
      if count > most {
        (most, left, top) = (count, column * cell_size, row * cell_size)
      }
    }
  }

  side = spot_cells * cell_size
  Bounds { left, top, right: left + side, bottom: top + side }.grown(spot_margin)
}
