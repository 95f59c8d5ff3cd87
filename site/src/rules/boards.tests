// A board of square tiles, for the slow models of coloring. It only knows which tiles have a wall
// between them, and shares no code with the page.
import ./colors { Color }
import ./doodle { Stroke }
import ./picture { Picture }
import ./point { Point }
import ./sketches { at, line }

const tile_size = 30

// Positions count in half tiles. So a corner is even both ways, a tile is odd both ways, and a wall
// is one of each.
pub type Spot = (Int, Int)

// A line along the edges of the tiles, by its corners.
pub type Fence = List<Spot>

// It has `side` tiles each way, and is `margin` pixels from the sheet's top and left.
pub data Board { side: Int, margin: Int }

pub fn Board.tiles(self) -> List<Spot> {
  List.filled_by(@side * @side, i => (i % @side * 2 + 1, i / @side * 2 + 1))
}

fn Board.on_sheet(self, spot: Spot) -> (Int, Int) {
  (@margin + spot.0 * tile_size / 2, @margin + spot.1 * tile_size / 2)
}

pub fn Board.point_of(self, spot: Spot) -> Point { at(@on_sheet(spot).0, @on_sheet(spot).1) }
pub fn Board.stroke_of(self, fence: Fence) -> Stroke { line(fence.map(spot => @on_sheet(spot))) }

// All the way around a box, or just along its left and top.
pub fn fence_between(from: Spot, to: Spot, is_closed: Bool) -> Fence {
  open: Fence = [(from.0, to.1), from, (to.0, from.1)]
  if is_closed { open + [to, (from.0, to.1)] } else { open }
}

pub fn walls_of(fences: [Fence]) -> Set<Spot> {
  var walls = Set<Spot>()
  for fence in fences {
    for i, to in fence {
      from = fence[max(i - 1, 0)]
      for x in min(from.0, to.0)..=max(from.0, to.0) {
        for y in min(from.1, to.1)..=max(from.1, to.1) { walls.add((x, y)) }
      }
    }
  }

  walls
}

// The spots that are reached by way of those that are walls, or of those that aren't. It's none if
// that leads off the board.
pub fn Board.flood(self, start: Spot, walls: Set<Spot>) -> Set<Spot>? {
  var reached = Set.of([start]), waiting: List<Spot> = [start]
  while waiting.pop() is some((x, y)) {
    if not (0 <= x <= 2 * @side and 0 <= y <= 2 * @side) { return none }
    for next in [(x - 1, y), (x + 1, y), (x, y - 1), (x, y + 1)] {
      if walls.has(next) == walls.has(start) and reached.add(next) { waiting.push(next) }
    }
  }

  reached
}

// The tiles of the closed shape that a tile is in.
pub fn Board.shape_at(self, tile: Spot, walls: Set<Spot>) -> List<Spot>? {
  wet = try @flood(tile, walls)
  @tiles().filter(other => wet.has(other))
}

// The color that a picture has on each tile that isn't bare.
pub fn Board.colors_of(self, picture: Picture) -> Map<Spot, Color> {
  var colors = Map<Spot, Color>()
  for tile in @tiles() {
    if picture.color_at(@point_of(tile)) is some(color) { colors[tile] = color }
  }

  colors
}

// A tie goes to the color that's first in the palette.
pub fn commonest(shape: [Spot], colors: Map<Spot, Color>) -> Color? {
  var best: Color? = none, most = max(shape.count(tile => not colors.has(tile)), 1)
  for color in reverse Color.all {
    count = shape.count(tile => colors.get(tile) == color)
    if count >= most { (best, most) = (color, count) }
  }

  best
}
