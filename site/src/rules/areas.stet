// The areas that the lines enclose, and how color spreads through them. An area's edge is made of
// the same knots as the lines, so wherever a line goes, the edge of the color goes with it.
import ./colors { Color }
import ./doodle { Fill }
import ./point { Point }
import ./rings { Ring, edges_of, find_rings, follows_threads, is_clear_of, point_within, winding }
import ./web { Web }

// A way into the next area, or out to the open paper if there's none.
data Border { stroke: Size, beyond: Size? }

// An area's rings are its own, and one around each piece that sits inside it.
data Area { rings: List<Size>, borders: List<Border> = [] }

// Everything that has one color. It covers the points that its rings wind around.
pub data Patch { color: Color, rings: List<List<Size>> }

// The color that an area has, with a point in it and twice its size.
pub type Swatch { at: Point, color: Color?, size: Int }

// One area, with its color. Its breadth is the side of a square that's as large as all that its
// outline goes around, so a shape is always broader than the islands in it.
pub data Shape { rings: List<List<Size>>, color: Color?, breadth: Int }

// The areas are in order of size, so the first that goes around a point is the one that it's in.
pub type Areas { rings: List<Ring>, areas: List<Area> }

pub spec fn Areas.are_of(self, web: Web) -> Bool {
  every ring in @rings { follows_threads(ring.knots, web) }
}

pub fn Areas.new(web: Web) -> Areas {
  claim result.are_of(web)

  (rings, walls) = find_rings(web)
  var areas = List<Area>()
  for i, ring in rings {
    if ring.size > 0 { areas.push(Area { rings: [i] }) }
  }

  areas.sort_by(area => rings[area.rings[0]].size)
  var found = Areas { rings, areas }
  owners = found.adopt_islands(web)
  for wall in walls {
    (one, other) = (owners[wall.rings.0], owners[wall.rings.1])
    if one is some(area) {
      found.areas[area].borders.push(Border { stroke: wall.stroke, beyond: other })
    }

    if other is some(area) {
      found.areas[area].borders.push(Border { stroke: wall.stroke, beyond: one })
    }
  }

  found
}

// Gives each area the rings of the pieces inside it, and returns the area that each ring is in.
fn Areas.adopt_islands(edit self, web: Web) -> List<Size?> {
  claim @rings == old @rings

  var owners: List<Size?> = List.filled(@rings.size, none)
  for i, area in @areas { owners[area.rings[0]] = i }
  for i, ring in @rings {
    if ring.size > 0 { continue }
    knot = ring.knots[0]
    owners[i] = @area_at(web, web.knots[knot], ignored_piece: web.pieces[knot])
    if owners[i] is some(area) { @areas[area].rings.push(i) }
  }

  owners
}

fn Areas.area_at(self, web: Web, point: Point, ignored_piece: Size? = none) -> Size? {
  @areas.find_where(area => {
    edge = @rings[area.rings[0]]
    edge.bounds.has(point)
      and web.pieces[edge.knots[0]] != ignored_piece
      and winding(edge.knots, web.knots, point) != 0
  })
}

// The areas that a fill covers. Only the lines that were there before it hold it back, so drawing
// over a color doesn't cut holes in it. If nothing holds it back, it covers none.
fn Areas.flood(self, web: Web, fill: Fill) -> Set<Size> {
  start = @area_at(web, fill.at) else return Set()
  var covered = Set.of([start]), waiting: List<Size> = [start]
  while waiting.pop() is some(area) {
    for border in @areas[area].borders {
      if border.stroke < fill.stroke_count { continue }
      next = border.beyond else return Set()
      if covered.add(next) { waiting.push(next) }
    }
  }

  covered
}

// Twice the area that a fill covers, which is 0 if it isn't enclosed.
pub fn Areas.spread(self, web: Web, fill: Fill) -> Int {
  var total = 0
  for area in @flood(web, fill) { total += @size_of(area) }
  total
}

fn Areas.size_of(self, area: Size) -> Int { @areas[area].rings.sum(ring => @rings[ring].size) }

fn Areas.rings_of(self, area: Size) -> List<List<Size>> {
  @areas[area].rings.map(ring => @rings[ring].knots)
}

fn Areas.point_in(self, web: Web, area: Size) -> Point? { point_within(@rings_of(area), web.knots) }

fn Areas.colors(self, web: Web, fills: [Fill]) -> List<Color?> {
  var colors: List<Color?> = List.filled(@areas.size, none)
  for fill in fills {
    for area in @flood(web, fill) { colors[area] = fill.color }
  }

  colors
}

// One for each area, apart from slivers that are too thin to see.
pub fn Areas.swatches(self, web: Web, fills: [Fill]) -> List<Swatch> {
  var swatches = List<Swatch>()
  for area, color in @colors(web, fills) {
    at = @point_in(web, area) else continue
    swatches.push(Swatch { at, color, size: @size_of(area) })
  }

  swatches
}

// For each area that has any of the swatches in it, the color that has the most of it.
pub fn Areas.main_colors(self, web: Web, swatches: [Swatch]) -> Map<Size, Color?> {
  var shares = Map<Size, Map<Color?, Int>>()
  for swatch in swatches {
    area = @area_at(web, swatch.at) else continue
    shares.get_or_insert(area, Map()).get_or_insert(swatch.color, 0) += swatch.size
  }

  var colors = Map<Size, Color?>()
  for area, sizes in shares { colors[area] = largest(sizes) }
  colors
}

pub fn Areas.shapes(self, web: Web, fills: [Fill]) -> List<Shape> {
  colors = @colors(web, fills)
  List.filled_by(@areas.size, area => {
    breadth = (@rings[@areas[area].rings[0]].size / 2).isqrt()
    Shape { rings: @rings_of(area), color: colors[area], breadth }
  })
}

// After an edit, some areas are given the colors that are `wanted`. Old fills do most of that,
// which saves pouring each cell of a scribble by itself, and touch-ups do the rest.
//
// Erasing leaves the old fills where they belong, so these are all poured.
pub fn Areas.fills_from_kept(
  self,
  web: Web,
  wanted: Map<Size, Color?>,
  kept: [Fill],
) -> List<Fill> {
  kept + @touch_ups(web, wanted, @colors(web, kept))
}

// Rearranging may leave an old fill in another shape, or on a line. So each is only a hint, and is
// poured if it does more good than harm.
pub fn Areas.fills_from_hints(
  self,
  web: Web,
  wanted: Map<Size, Color?>,
  hints: [Fill],
) -> List<Fill> {
  var fills = List<Fill>(), colors: List<Color?> = List.filled(@areas.size, none)
  for hint in hints {
    start = @area_at(web, hint.at) else continue
    covered = @flood(web, hint)
    var gain = 0
    for area in covered {
      color = wanted.get(area) else continue
      if color == hint.color { gain += 1 }
      if color == colors[area] { gain -= 1 }
    }

    if gain <= 0 or not is_clear_of(edges_of(@rings_of(start), web.knots), hint.at) { continue }
    fills.push(hint)
    for area in covered { colors[area] = hint.color }
  }

  fills + @touch_ups(web, wanted, colors)
}

// A fill for each area that has one of these `colors` in place of the one that's `wanted`.
fn Areas.touch_ups(self, web: Web, wanted: Map<Size, Color?>, colors: [Color?]) -> List<Fill> {
  var fills = List<Fill>()
  for area, color in wanted {
    if color != colors[area] and @point_in(web, area) is some(at) {
      fills.push(Fill { at, color, stroke_count: web.lines.size })
    }
  }

  fills
}

// The color that has the most. Bare paper counts as a color, and loses a tie.
pub fn largest(sizes: Map<Color?, Int>) -> Color? {
  most = sizes.values().max()
  Color.all.first_where(color => sizes.get(color) == most)
}

pub fn Areas.patches(self, web: Web, fills: [Fill]) -> List<Patch> {
  proved require @are_of(web)
  claim every patch in result {
    every ring in patch.rings { follows_threads(ring, web) }
  }

  colors = @colors(web, fills)
  Color.all.filter_map(color => {
    rings = @edges_of(color, colors)
    if rings.is_empty() { none } else { Patch { color, rings } }
  })
}

fn Areas.edges_of(self, color: Color, colors: [Color?]) -> List<List<Size>> {
  claim every edge in result {
    any ring in @rings { ring.knots == edge }
  }

  var edges = List<List<Size>>()
  for i, area in @areas {
    if colors[i] == color { edges.extend(area.rings.map(ring => @rings[ring].knots)) }
  }

  edges
}

// The ring around the outside of each piece.
pub fn Areas.silhouettes(self) -> List<List<Size>> {
  @rings.filter(ring => ring.size < 0).map(ring => ring.knots)
}

// The color at `point`, when the knots are at `places`.
pub fn color_at(patches: [Patch], places: [Point], point: Point) -> Color? {
  patches.first_where(patch => patch.rings.sum(ring => winding(ring, places, point)) != 0)?.color
}
