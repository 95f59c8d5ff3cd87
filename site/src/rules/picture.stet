// A doodle with all that's been worked out from it, and the changes that can be made to it.
import ./areas { Areas, Patch, Shape, color_at }
import ./cartoon { Cartoon }
import ./colors { Color }
import ./doodle { Doodle, Fill, Stroke }
import ./magnet { with_ends_joined }
import ./pens { Pen }
import ./point { Point, pixel }
import ./promises { edges_are_inked, end_under_ink }
import ./room { with_room_for_line }
import ./segment { Segment }

// Why a change couldn't be made.
pub type Refusal = on_a_line | not_enclosed | too_tangled | off_the_sheet

pub type Picture {
  pub readonly doodle: Doodle,
  pub readonly cartoon: Cartoon,
  pub readonly patches: List<Patch>,
  areas: Areas,
}
  // What moves is always what was drawn.
  claim @cartoon.strokes == @doodle.strokes
  claim @areas.are_of(@cartoon.rig.web) and end_under_ink(@patches, @cartoon.rig.web)

pub fn Picture.new(take doodle: Doodle) -> Picture {
  claim result.doodle == doodle

  cartoon = Cartoon(doodle.strokes)
  areas = Areas(cartoon.rig.web)
  Picture { patches: patches_of(cartoon, areas, doodle.fills), doodle, cartoon, areas }
}

fn patches_of(cartoon: Cartoon, areas: Areas, fills: [Fill]) -> List<Patch> {
  proved require areas.are_of(cartoon.rig.web)
  claim end_under_ink(result, cartoon.rig.web)

  patches = areas.patches(cartoon.rig.web, fills)
  proof edges_are_inked(cartoon.rig.web, cartoon.strokes, patches)
  patches
}

pub fn Picture.with_stroke(self, stroke: Stroke, goes_on: Bool = false) -> Picture fails Refusal {
  others = @doodle.strokes.flat_map(other => other.segments())
  with_room_for_line(self, with_ends_joined(stroke, others, goes_on: goes_on))
}

pub fn Picture.silhouettes(self) -> List<List<Size>> { @areas.silhouettes() }

pub fn Picture.shapes(self) -> List<Shape> { @areas.shapes(@cartoon.rig.web, @doodle.fills) }

// Colors the picture afresh. `wanted` goes by the shapes' places in their list.
pub fn Picture.with_colors(self, wanted: Map<Size, Color?>, hints: [Fill]) -> Picture {
  claim result.doodle.strokes == @doodle.strokes

  @with_fills(@areas.fills_from_hints(@cartoon.rig.web, wanted, hints))
}

pub fn Picture.color_at(self, point: Point) -> Color? {
  color_at(@patches, @cartoon.rig.web.knots, point)
}

// Colors the area around a point, or with no color wipes it clean. Open paper is clean already.
pub fn Picture.with_fill(self, at: Point, color: Color?) -> Picture fails Refusal {
  claim if succeeds { result.doodle.strokes == @doodle.strokes }

  fill = Fill { at, color, stroke_count: @doodle.strokes.size }
  if @cartoon.rig.web.threads.any(thread => thread.segment.gap_to(at) < 0) {
    fail Refusal.on_a_line
  }

  if @color_at(at) == color { return self }
  if @spread(fill) == 0 { fail Refusal.not_enclosed }
  @with_fills(@doodle.fills + [fill])
}

// The strokes that a pointer brushes on its way between two points. A line counts anywhere that its
// leash lets it be seen.
pub fn Picture.strokes_along(self, from: Point, to: Point) -> Set<Size> {
  rig = @cartoon.rig
  sweep = Segment { from, to, radius: 3 * pixel }
  var brushed = Set<Size>()
  for thread in rig.web.threads {
    if thread.is_stitch { continue }
    if sweep.paper_between(thread.segment) <= rig.leash(thread.first()) {
      brushed.add(thread.stroke)
    }
  }

  brushed
}

pub fn Picture.with_pen(self, chosen: Set<Size>, pen: Pen) -> Picture {
  var doodle = @doodle
  for i in chosen { doodle.strokes[i].pen = pen }
  Picture(doodle)
}

// Each area that's still closed takes the color that had the most of it. So erasing an eye doesn't
// flood the face with the color of the eye.
//
// Erasing only merges areas, so one point of each old area tells where all of it has gone.
// Rearranging also cuts areas up, so `layers` has to measure how they overlap, which is slower and
// not as exact.
pub fn Picture.without(self, erased: Set<Size>) -> Picture {
  var strokes = List<Stroke>()
  for i, stroke in @doodle.strokes {
    if not erased.has(i) { strokes.push(stroke) }
  }

  bare = Picture(Doodle { strokes })
  web = bare.cartoon.rig.web
  wanted = bare.areas.main_colors(web, @areas.swatches(@cartoon.rig.web, @doodle.fills))
  bare.with_fills(bare.areas.fills_from_kept(web, wanted, @fills_kept_in(bare, erased)))
}

// If a fill's area grows more than this many times, it had less than half of what it now covers.
// Its color has probably lost, and would then have to be covered up one cell at a time.
const most_spreading = 2

// The fills that are still held in, and haven't spread far, once the `erased` lines are gone.
fn Picture.fills_kept_in(self, bare: Picture, erased: Set<Size>) -> List<Fill> {
  @doodle.fills.filter_map(fill => {
    moved = Fill {
      ..fill,
      stroke_count: fill.stroke_count - erased.count(i => i < fill.stroke_count),
    }

    if 0 < bare.spread(moved) <= most_spreading * @spread(fill) { moved } else { none }
  })
}

fn Picture.spread(self, fill: Fill) -> Int { @areas.spread(@cartoon.rig.web, fill) }

fn Picture.with_fills(self, take fills: List<Fill>) -> Picture {
  Picture {
    ..self,
    patches: patches_of(@cartoon, @areas, fills),
    doodle: Doodle { ..@doodle, fills },
  }
}
