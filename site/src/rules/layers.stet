// Lays one picture's shapes over another's, to see which color each area of a rearranged picture
// gets.
import ./areas { Areas, Shape, largest }
import ./colors { Color }
import ./doodle { Stroke, sheet_size }
import ./picture { Picture }
import ./point { Point, pixel }
import ./web { weave }

// Shapes that don't overlap each other, and where their knots are.
pub data Layer { shapes: List<Shape>, places: List<Point> }

pub fn Layer.of(picture: Picture) -> Layer {
  Layer { shapes: picture.shapes(), places: picture.cartoon.rig.web.knots }
}

// The shapes that some strokes close, with no colors.
pub fn Layer.closed_by(strokes: [Stroke]) -> Layer {
  web = weave(strokes)
  Layer { shapes: Areas(web).shapes(web, []), places: web.knots }
}

// Twins may differ by this much, from rounding alone.
const breadth_slack = 2

// Whether a selected shape's color goes over that of a shape that the other lines close.
fn covers(carried: Shape, other: Shape) -> Bool { other.breadth + breadth_slack >= carried.breadth }

// The order in which to paint the shapes of both layers, so that each is under those that cover it.
// It gives whether each is carried, and its place in its own layer.
pub fn painting_order(carried: Layer, rest: Layer) -> List<(Bool, Size)> {
  var order = List<(Int, Bool, Size)>()
  for i, shape in carried.shapes { order.push((-shape.breadth, true, i)) }
  for i, shape in rest.shapes { order.push((-shape.breadth - breadth_slack, false, i)) }
  order.sorted().map(((_, is_carried, i)) => (is_carried, i))
}

// The color for each shape of `after` if nothing is carried: the one that had most of it `before`.
// Slivers that are too thin to see are left out.
pub fn colors_in_place(before: Layer, after: Layer) -> Map<Size, Color?> {
  var colors = Map<Size, Color?>()
  for area, shares in overlaps(after.rows(), after.shapes.size, before) {
    if not shares.is_empty() { colors[area] = main_color(shares, before) }
  }

  colors
}

// What decides the colors of a picture in which some lines have been carried to another place.
pub data Stack {
  before: Layer,
  // The shapes that the other lines close by themselves.
  rest: Layer,
  // The shapes that the selected lines closed by themselves, where they were and where they are.
  // These two are in the same order.
  home: Layer,
  carried: Layer,
  // All that the selected lines close now, if that could be more than they brought along.
  closed: Layer?,
}

// The color for each shape of `after`, apart from slivers that are too thin to see.
pub fn Stack.colors_for(self, after: Layer) -> Map<Size, Color?> {
  sites = @sites_of(after)
  divided = divided_shapes(sites)
  var colors = Map<Size, Color?>()
  for area, site in sites {
    if not site.before.is_empty() { colors[area] = @color_at(site, divided) }
  }

  colors
}

// These are the README's rules on the colors of a selection.
fn Stack.color_at(self, site: Site, divided: Set<Size>) -> Color? {
  match (site.carried, site.beneath) {
    // A part of a divided shape keeps its own color while it's mostly where that shape was.
    (some(shape), _) if divided.has(shape) and site.is_mostly_home_of(shape) =>
      main_color(site.before, @before)

    // A smaller shape that the other lines close isn't covered.
    (some(shape), some(other)) if not covers(@carried.shapes[shape], @rest.shapes[other]) =>
      main_color(site.before, @before)

    // Anywhere else, a selected shape carries its color along.
    (some(shape), _) => @carried.shapes[shape].color

    // A new pocket shows what's beneath it, and not a color that the selection has taken away.
    (none, some(other)) if site.closed is not none => @rest.shapes[other].color
    (none, none) if site.closed is not none => none

    // Every other area takes the color that had most of it.
    (none, _) => main_color(site.before, @before)
  }
}

// How much of an area is in each shape of a layer, or in none of them.
type Shares = Map<Size?, Int>

// Where one area of a rearranged picture lies in the layers of a stack. That picture has all the
// lines, so the area is in at most one shape that's carried, one beneath it, and one that's closed.
data Site { before: Shares, home: Shares, carried: Size?, beneath: Size?, closed: Size? }

fn Stack.sites_of(self, after: Layer) -> List<Site> {
  (rows, count) = (after.rows(), after.shapes.size)
  (in_before, in_home) = (overlaps(rows, count, @before), overlaps(rows, count, @home))
  (in_carried, in_rest) = (overlaps(rows, count, @carried), overlaps(rows, count, @rest))
  in_closed = @closed.map(layer => overlaps(rows, count, layer))
  List.filled_by(count, area => Site {
    before: in_before[area],
    home: in_home[area],
    carried: main_number(in_carried[area]),
    beneath: main_number(in_rest[area]),
    closed: if in_closed is some(shares) { main_number(shares[area]) } else { none },
  })
}

fn Site.is_mostly_home_of(self, shape: Size) -> Bool {
  2 * (@home.get(shape) else 0) > @before.values().sum()
}

// The carried shapes that other lines divide, or make an island in. A pocket that the selected
// lines have closed by themselves doesn't count.
fn divided_shapes(sites: [Site]) -> Set<Size> {
  var seen = Set<(Size, Size?)>(), divided = Set<Size>()
  for site in sites {
    shape = site.carried else continue
    if not seen.add((shape, site.closed)) { divided.add(shape) }
  }

  divided
}

fn main_number(shares: Shares) -> Size? {
  var main: Size? = none, most = 0
  for shape, size in shares {
    if size > most { (main, most) = (shape, size) }
  }

  main
}

fn main_color(shares: Shares, layer: Layer) -> Color? {
  var sizes = Map<Color?, Int>()
  for shape, size in shares {
    color = if shape is some(i) { layer.shapes[i].color } else { none }
    sizes.get_or_insert(color, 0) += size
  }

  largest(sizes)
}

// Shapes are measured along level lines that are this far apart.
const row_height = pixel / 2
const row_count = sheet_size / row_height

// A part of a row that's inside one shape.
data Span { shape: Size, left: Int, right: Int }

// The spans of each row, from left to right.
fn Layer.rows(self) -> List<List<Span>> {
  var crossings = List.filled(row_count, List<(Size, Int)>())
  for number, shape in @shapes {
    for ring in shape.rings {
      for i, knot in ring {
        (a, b) = (@places[knot], @places[ring[(i + 1) % ring.size]])
        (top, bottom) = if a.y < b.y { (a, b) } else { (b, a) }
        for row in max(row_below(top.y), 0)..min(row_below(bottom.y), row_count) {
          down = (2 * row + 1) * row_height - 2 * top.y
          crossings[row].push((number, top.toward(bottom, down, 2 * (bottom.y - top.y)).x))
        }
      }
    }
  }

  // A row leaves a shape as often as it enters it.
  crossings.map(row => {
    ends = row.sorted()
    List
      .filled_by(ends.size / 2, i => Span {
        shape: ends[2 * i].0,
        left: ends[2 * i].1,
        right: ends[2 * i + 1].1,
      })
      .filter(span => span.left < span.right)
      .sorted_by(span => span.left)
  })
}

// A row runs between two whole positions, so it never meets a knot.
fn row_below(y: Int) -> Int { (y + row_height / 2).floor_div(row_height) }

fn overlaps(rows: [List<Span>], shape_count: Size, layer: Layer) -> List<Shares> {
  var shares = List.filled(shape_count, Map<Size?, Int>())
  for row, others in layer.rows() {
    var first = 0
    for span in rows[row] {
      while first < others.size and others[first].right <= span.left { first += 1 }
      var outside = span.right - span.left
      for other in others[first..] {
        if other.left >= span.right { break }
        shared = max(min(span.right, other.right) - max(span.left, other.left), 0)
        shares[span.shape].get_or_insert(other.shape, 0) += shared
        outside -= shared
      }

      shares[span.shape].get_or_insert(none, 0) += outside
    }
  }

  shares
}
