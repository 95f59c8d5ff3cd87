// Lays one picture's shapes over another's, to see which color each area of a rearranged picture
// gets.
import ./areas { Areas, Shape, largest }
import ./colors { Color }
import ./doodle { Stroke, sheet_size }
import ./picture { Picture }
import ./point { Point, pixel }
import ./web { weave }

// Shapes that don't overlap each other, and where their knots are.
pub data Layer { shapes: List<Shape> = [], places: List<Point> = [] }

pub fn Layer.of(picture: Picture) -> Layer {
  Layer { shapes: picture.shapes(), places: picture.cartoon.rig.web.knots }
}

// The shapes that some strokes close, with no colors.
pub fn Layer.closed_by(strokes: [Stroke]) -> Layer {
  web = weave(strokes)
  Layer { shapes: Areas(web).shapes(web, []), places: web.knots }
}

// Twins may differ by this much, from rounding alone.
const breadth_slack = 2

// Whether a selected shape's color goes over that of a shape that the other lines close.
fn covers(carried: Shape, other: Shape) -> Bool { other.breadth + breadth_slack >= carried.breadth }

// The order in which to paint the shapes of both layers, so that each is under those that cover it.
// It gives whether each is carried, and its place in its own layer.
pub fn painting_order(carried: Layer, rest: Layer) -> List<(Bool, Size)> {
  var order = List<(Int, Bool, Size)>()
  for i, shape in carried.shapes { order.push((-shape.breadth, true, i)) }
  for i, shape in rest.shapes { order.push((-shape.breadth - breadth_slack, false, i)) }
  order.sorted().map(((_, is_carried, i)) => (is_carried, i))
}

// What decides the colors of a rearranged picture.
pub data Stack {
  before: Layer,
  // The shapes that the other lines close by themselves.
  rest: Layer = Layer {},
  // The shapes that the selected lines close by themselves: those that they brought along, and
  // those that they close now. Lines that are made smaller or bolder may close more.
  carried: Layer = Layer {},
  closed: Layer = Layer {},
  // The carried shapes in the same order, where they were when they were selected.
  home: Layer = Layer {},
}

// The color for each shape of `after`, apart from slivers that are too thin to see. It has all the
// lines, so each of its shapes is in at most one of the rest and one that's carried.
pub fn Stack.colors_for(self, after: Layer) -> Map<Size, Color?> {
  (rows, count) = (after.rows(), after.shapes.size)
  (in_carried, in_closed) = (overlaps(rows, count, @carried), overlaps(rows, count, @closed))
  (in_rest, in_home) = (overlaps(rows, count, @rest), overlaps(rows, count, @home))
  divided = divided_shapes(in_carried, in_closed)
  var colors = Map<Size, Color?>()
  for area, shares in overlaps(rows, count, @before) {
    if shares.is_empty() { continue }
    stays = main_number(in_carried[area]) is some(number)
      and divided.has(number)
      and 2 * (in_home[area].get(number) else 0) > shares.values().sum()
    beneath = main_shape(in_rest[area], @rest)
    colors[area] = match (main_shape(in_carried[area], @carried), beneath) {
      (some(_), _) if stays => main_color(shares, @before)
      (some(shape), none) => shape.color
      (some(shape), some(other)) if covers(shape, other) => shape.color

      // A new pocket is clear, or it would show a color that the selection has taken away.
      (none, _) if main_shape(in_closed[area], @closed) is not none => beneath?.color
      else => main_color(shares, @before)
    }
  }

  colors
}

// How much of an area is in each shape of a layer, or in none of them.
type Shares = Map<Size?, Int>

// The carried shapes that other lines divide, or make an island in. A pocket that the selected
// lines have closed by themselves doesn't count.
fn divided_shapes(in_carried: [Shares], in_closed: [Shares]) -> Set<Size> {
  var seen = Set<(Size, Size?)>(), divided = Set<Size>()
  for area, shares in in_carried {
    shape = main_number(shares) else continue
    if not seen.add((shape, main_number(in_closed[area]))) { divided.add(shape) }
  }

  divided
}

fn main_shape(shares: Shares, layer: Layer) -> read Shape? { layer.shapes[try main_number(shares)] }

fn main_number(shares: Shares) -> Size? {
  var main: Size? = none, most = 0
  for shape, size in shares {
    if size > most { (main, most) = (shape, size) }
  }

  main
}

fn main_color(shares: Shares, layer: Layer) -> Color? {
  var sizes = Map<Color?, Int>()
  for shape, size in shares {
    color = if shape is some(i) { layer.shapes[i].color } else { none }
    sizes.get_or_insert(color, 0) += size
  }

  largest(sizes)
}

// Shapes are measured along level lines that are this far apart.
const row_height = pixel / 2
const row_count = sheet_size / row_height

// A part of a row that's inside one shape.
data Span { shape: Size, left: Int, right: Int }

// The spans of each row, from left to right.
fn Layer.rows(self) -> List<List<Span>> {
  var crossings = List.filled(row_count, List<(Size, Int)>())
  for number, shape in @shapes {
    for ring in shape.rings {
      for i, knot in ring {
        (a, b) = (@places[knot], @places[ring[(i + 1) % ring.size]])
        (top, bottom) = if a.y < b.y { (a, b) } else { (b, a) }
        for row in max(row_below(top.y), 0)..min(row_below(bottom.y), row_count) {
          down = (2 * row + 1) * row_height - 2 * top.y
          crossings[row].push((number, top.toward(bottom, down, 2 * (bottom.y - top.y)).x))
        }
      }
    }
  }

  // A row leaves a shape as often as it enters it.
  crossings.map(row => {
    ends = row.sorted()
    List
      .filled_by(ends.size / 2, i => Span {
        shape: ends[2 * i].0,
        left: ends[2 * i].1,
        right: ends[2 * i + 1].1,
      })
      .filter(span => span.left < span.right)
      .sorted_by(span => span.left)
  })
}

// A row runs between two whole positions, so it never meets a knot.
fn row_below(y: Int) -> Int { (y + row_height / 2).floor_div(row_height) }

fn overlaps(rows: [List<Span>], shape_count: Size, layer: Layer) -> List<Shares> {
  var shares = List.filled(shape_count, Map<Size?, Int>())
  for row, others in layer.rows() {
    var first = 0
    for span in rows[row] {
      while first < others.size and others[first].right <= span.left { first += 1 }
      var outside = span.right - span.left
      for other in others[first..] {
        if other.left >= span.right { break }
        shared = max(min(span.right, other.right) - max(span.left, other.left), 0)
        shares[span.shape].get_or_insert(other.shape, 0) += shared
        outside -= shared
      }

      shares[span.shape].get_or_insert(none, 0) += outside
    }
  }

  shares
}
