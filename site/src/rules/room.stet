// How much ink a picture has room for. One small spot can reach a limit by itself. So a change may
// go past a limit if it doesn't crowd the busiest spot further, and all the rest is within half.
import ./bounds { Bounds, overlap_more_than }
import ./contacts { all_overlaps, find_stitches, stretches_of, touching_box }
import ./doodle { Doodle, Stroke, sheet_size }
import ./picture { Picture, Refusal }
import ./point { Point, pixel }
import ./segment { Segment }
import ./web { Web, knots_of }

// Each new line means working out the whole picture again, and at either limit that takes a few
// seconds. Going over one place again and again adds few knots, but many pairs of threads that
// might touch. The cat has about 1,100 knots and 3,000 such pairs.
const most_knots = 30_000
const most_near_pairs = 1_000_000

// A line that crosses open paper, or a few other lines, adds far fewer than this for each segment.
const most_sparse_pairs = 50

// The picture with one more line. The old stitches are among the segments already, and one line can
// add only so many. So if the pairs pass without its stitches, it's safe to work the picture out
// and count the knots afterward, which saves finding them twice.
pub fn with_room_for_line(picture: Picture, line: Stroke) -> Picture fails Refusal {
  var room = Room { web: picture.cartoon.rig.web }
  segments = room.segments_with([line])
  room.check(pairs_of(segments), segments)
  next = Picture(Doodle { ..picture.doodle, strokes: picture.doodle.strokes + [line] })
  room.check(:knots(next.cartoon.rig.web.knots), segments)
  next
}

// A picture with no color yet, whose `strokes` are those of `rest` with some `added` among them.
// Those may all have met at once, and their stitches alone could swamp the page. So each stage of
// the work is counted before the next is begun.
pub fn with_room_for_lines(rest: Picture, added: [Stroke], take strokes: List<Stroke>) -> Picture
    fails Refusal {
  claim if succeeds { result.doodle.strokes == old strokes }

  var room = Room { web: rest.cartoon.rig.web }
  unstitched = room.segments_with(added)
  room.check(pairs_of(unstitched), unstitched)
  stretches = stretches_of(strokes)
  stitched = stretches + find_stitches(stretches)
  segments = stitched.map(it => it.segment)
  room.check(pairs_of(segments), segments)
  room.check(:knots(knots_of(stitched)), segments)
  Picture(Doodle { strokes })
}

// What a limit counts: the pairs of these boxes that overlap, or these knots.
type Load = pairs(List<Bounds>) | knots(List<Point>)

fn pairs_of(segments: [Segment]) -> Load { :pairs(segments.map(touching_box)) }

fn Load.limit(self) -> Int {
  match self {
    :pairs(_) => most_near_pairs
    :knots(_) => most_knots
  }
}

fn Load.is_more_than(self, most: Int) -> Bool {
  match self {
    :pairs(boxes) => overlap_more_than(boxes, most)
    :knots(knots) => knots.size > most
  }
}

fn Load.outside(self, spot: Bounds) -> Load {
  match self {
    :pairs(boxes) => :pairs(boxes.filter(box => not spot.holds(box)))
    :knots(knots) => :knots(knots.filter(knot => not spot.has(knot)))
  }
}

// The web that's being added to. Its busiest spot is found once, when a limit is first passed.
type Room { web: read Web, spot: Bounds? = none }

fn Room.segments_with(self, added: [Stroke]) -> List<Segment> {
  @web.threads.map(thread => thread.segment) + added.flat_map(it => it.segments())
}

// This is the rule for both limits. The `segments` are all that there would be, old and new.
fn Room.check(edit self, load: Load, segments: [Segment]) fails Refusal {
  if not load.is_more_than(load.limit()) { return }
  spot = @spot else busiest_spot(@web)
  @spot = spot
  if load.outside(spot).is_more_than(load.limit() / 2) or is_crowded_further(spot, @web, segments) {
    fail Refusal.too_tangled
  }
}

fn is_crowded_further(spot: Bounds, web: Web, segments: [Segment]) -> Bool {
  before = boxes_in(spot, web.threads.map(thread => thread.segment))
  after = boxes_in(spot, segments)
  added = after.size - before.size
  added > 0 and overlap_more_than(after, all_overlaps(before).size + most_sparse_pairs * added)
}

fn boxes_in(spot: Bounds, segments: [Segment]) -> List<Bounds> {
  segments.map(touching_box).filter(box => box.overlaps(spot))
}

// Wherever a spot that's 50 pixels across is, a square of these cells goes around it.
const cell_size = 10 * pixel
const spot_cells = 6
const cell_count = sheet_size / cell_size + 1

// The widest ink reaches this far past its knots, with its bleed.
const spot_margin = 8 * pixel

// The square where threads run through the most knots.
fn busiest_spot(web: Web) -> Bounds {
  var visits = List.filled(cell_count, List.filled(cell_count, 0))
  for thread in web.threads {
    for knot in thread.knots {
      visits[web.knots[knot].y / cell_size][web.knots[knot].x / cell_size] += 1
    }
  }

  var most = 0, left = 0, top = 0
  for row in 0..=cell_count - spot_cells {
    for column in 0..=cell_count - spot_cells {
      count = visits[row..row + spot_cells].sum(cells => cells[column..column + spot_cells].sum())
      if count > most {
        (most, left, top) = (count, column * cell_size, row * cell_size)
      }
    }
  }

  side = spot_cells * cell_size
  Bounds { left, top, right: left + side, bottom: top + side }.grown(spot_margin)
}
