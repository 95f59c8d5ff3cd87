// Paints on a canvas. The brush is scaled first, so that everything here is in the sheet's units.
import browser
import ./rules/areas { Shape }
import ./rules/bounds { Bounds }
import ./rules/colors { Color }
import ./rules/doodle { Nib, Stroke }
import ./rules/layers { Layer, painting_order }
import ./rules/picture { Picture }
import ./rules/point { Point, pixel }
import ./rules/selection { Arrangement, Selection }

pub type Brush = CanvasRenderingContext2D

const mark_color = "#1f5fe0"

// Wipes a canvas, and returns a brush for which it shows just the part of the sheet that is
// `shown`.
pub fn fresh_brush(canvas: HTMLCanvasElement, shown: Bounds) -> Brush {
  brush = canvas.get_context("2d") else panic("a canvas has a 2D context")
  brush.reset_transform()
  brush.clear_rect(0, 0, canvas.width, canvas.height)
  brush.scale(F64(canvas.width) / F64(shown.width()), F64(canvas.height) / F64(shown.height()))
  brush.translate(-shown.left, -shown.top)
  brush.line_cap = :round
  brush.line_join = :round
  brush
}

// `places` says where each knot is in this frame.
pub fn paint_picture(brush: Brush, picture: Picture, places: [Point], marked: [Size] = []) {
  for patch in picture.patches {
    brush.begin_path()
    for ring in patch.rings { trace_knots(brush, ring, places) }
    brush.fill_style = patch.color.css
    brush.fill()
  }

  paint_marks(brush, picture, places, marked)
  paint_lines(brush, picture, places)
}

// A rim for each selected line, to go under the ink. It has two colors, so as to show on any other.
pub fn paint_marks(
  brush: Brush,
  picture: Picture,
  places: [Point],
  marked: [Size],
  nib: Nib? = none,
) {
  for (color, width) in [(mark_color, 3 * pixel), ("#ffffff", 3 * pixel / 2)] {
    for i in marked {
      brush.begin_path()
      trace_knots(brush, picture.cartoon.rig.web.lines[i], places)
      ink(brush, color, (nib else picture.doodle.strokes[i].nib).radius + width)
    }
  }
}

pub fn paint_lasso(brush: Brush, trail: [Point]) {
  brush.begin_path()
  for point in trail { brush.line_to(point.x, point.y) }
  brush.close_path()
  ink(brush, "#ffffff", 2 * pixel)
  brush.set_line_dash([F64(6 * pixel)])
  ink(brush, mark_color, pixel)
  brush.set_line_dash([])
}

// A selection that's being dragged. It holds still, and the other lines' knots are at `places`.
pub fn paint_lifted(
  brush: Brush,
  selection: Selection,
  arrangement: Arrangement,
  places: [Point],
  has_colors: Bool,
) {
  carried = selection.carried(arrangement.placement)
  rest = Layer { shapes: selection.rest.shapes(), places }
  if has_colors {
    for (is_carried, i) in painting_order(carried, rest) {
      layer = if is_carried { carried } else { rest }
      paint_shape(brush, layer.shapes[i], layer.places)
    }
  }

  marked: List<Size> = List.filled_by(selection.lines.size, i => i)
  paint_marks(brush, selection.own, carried.places, marked, nib: arrangement.nib)
  paint_lines(brush, selection.rest, places)
  paint_lines(brush, selection.own, carried.places, color: arrangement.color, nib: arrangement.nib)
}

// A shape of bare paper wipes what's under it.
fn paint_shape(brush: Brush, shape: Shape, places: [Point]) {
  brush.begin_path()
  for ring in shape.rings { trace_knots(brush, ring, places) }
  brush.fill_style = (shape.color else Color.white).css
  if shape.color is none { brush.global_composite_operation = :destination_out }
  brush.fill()
  brush.global_composite_operation = :source_over
}

// With a `color` or a `nib`, they're all painted in that.
pub fn paint_lines(
  brush: Brush,
  picture: Picture,
  places: [Point],
  color: Color? = none,
  nib: Nib? = none,
) {
  (web, strokes) = (picture.cartoon.rig.web, picture.doodle.strokes)
  for thread in web.threads {
    if not thread.is_stitch { continue }
    brush.begin_path()
    trace_knots(brush, thread.knots, places)
    ink(brush, (color else strokes[thread.stroke].color).css, thread.segment.radius)
  }

  for i, stroke in strokes {
    brush.begin_path()
    trace_knots(brush, web.lines[i], places)
    ink(brush, (color else stroke.color).css, (nib else stroke.nib).radius)
  }
}

// Veils some of the strokes, to show that they've been picked out.
pub fn paint_veil(brush: Brush, picture: Picture, places: [Point], chosen: Set<Size>) {
  for i in chosen {
    brush.begin_path()
    trace_knots(brush, picture.cartoon.rig.web.lines[i], places)
    ink(brush, "rgb(255 170 200 / 0.75)", picture.doodle.strokes[i].nib.radius + 3 * pixel)
  }
}

// Paints a stroke just as it was drawn.
pub fn paint_stroke(brush: Brush, stroke: Stroke) {
  brush.begin_path()
  start_at(brush, stroke.points[0])
  for point in stroke.points { brush.line_to(point.x, point.y) }
  ink(brush, stroke.color.css, stroke.nib.radius)
}

pub fn trace_knots(brush: Brush, knots: [Size], places: [Point]) {
  start_at(brush, places[knots[0]])
  for knot in knots[1..] { brush.line_to(places[knot].x, places[knot].y) }
}

// Some browsers draw nothing for a line of no length, so a dot begins with a tiny step.
fn start_at(brush: Brush, point: Point) {
  brush.move_to(F64(point.x) - 0.1, point.y)
  brush.line_to(point.x, point.y)
}

pub fn ink(brush: Brush, color: Str, radius: Int) {
  brush.stroke_style = color
  brush.line_width = 2 * radius
  brush.stroke()
}
