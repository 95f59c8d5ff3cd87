// Rearranges fences on a board of square tiles, against a model that's written from the ticket's
// words and only knows which tiles have a wall between them.
import random { Rng }
import ./colors { Color }
import ./doodle { Doodle, Nib, Stroke }
import ./picture { Picture }
import ./placement { Placement }
import ./point { Point }
import ./selection { Arrangement, Selection }
import ./sketches { at, line }

const side = 10
const tile_size = 30

// Positions count in half tiles. So a corner is even both ways, a tile is odd both ways, and a wall
// is one of each.
type Spot = (Int, Int)
type Fence = List<Spot>

const tiles: List<Spot> = List.filled_by(side * side, i => (i % side * 2 + 1, i / side * 2 + 1))

fn on_sheet(spot: Spot) -> (Int, Int) {
  (150 + spot.0 * tile_size / 2, 150 + spot.1 * tile_size / 2)
}

fn point_of(spot: Spot) -> Point { at(on_sheet(spot).0, on_sheet(spot).1) }
fn stroke_of(fence: Fence) -> Stroke { line(fence.map(on_sheet)) }

fn walls_of(fences: [Fence]) -> Set<Spot> {
  var walls = Set<Spot>()
  for fence in fences {
    for i, to in fence {
      from = fence[max(i - 1, 0)]
      for x in min(from.0, to.0)..=max(from.0, to.0) {
        for y in min(from.1, to.1)..=max(from.1, to.1) { walls.add((x, y)) }
      }
    }
  }

  walls
}

// The spots that are reached by way of those that are walls, or of those that aren't. It's none if
// that leads off the board.
fn spread(start: Spot, walls: Set<Spot>) -> Set<Spot>? {
  var reached = Set.of([start]), waiting: List<Spot> = [start]
  while waiting.pop() is some((x, y)) {
    if not (0 <= x <= 2 * side and 0 <= y <= 2 * side) { return none }
    for next in [(x - 1, y), (x + 1, y), (x, y - 1), (x, y + 1)] {
      if walls.has(next) == walls.has(start) and reached.add(next) { waiting.push(next) }
    }
  }

  reached
}

// The tiles of the closed shape that a tile is in.
fn shape_at(tile: Spot, walls: Set<Spot>) -> List<Spot>? {
  wet = try spread(tile, walls)
  tiles.filter(other => wet.has(other))
}

// How many tiles a shape's outline goes around, with any islands.
fn size_of(shape: [Spot], walls: Set<Spot>) -> Int {
  outline = spread((shape[0].0, shape[0].1 - 1), walls) else panic("walls are on the board")
  shape_at(shape[0], outline)?.size else panic("an outline is closed")
}

// A tie goes to the color that's first in the palette.
fn commonest(shape: [Spot], colors: Map<Spot, Color>) -> Color? {
  var best: Color? = none, most = max(shape.count(tile => not colors.has(tile)), 1)
  for color in reverse Color.all {
    count = shape.count(tile => colors.get(tile) == color)
    if count >= most { (best, most) = (color, count) }
  }

  best
}

data Change { is_flipped: Bool, scale: Int, quarters: Int, shift: Spot = (0, 0) }

fn Change.apply(self, spot: Spot) -> Spot {
  var (x, y) = (if @is_flipped { -spot.0 } else { spot.0 }, spot.1)
  for _ in 0..@quarters { (x, y) = (-y, x) }
  (x * @scale + @shift.0, y * @scale + @shift.1)
}

data Board { fences: List<Fence>, nibs: List<Nib>, colors: Map<Spot, Color> }

fn Board.rearranged(self, chosen: Set<Size>, change: Change, nib: Nib?, is_copy: Bool) -> Board {
  var fences = @fences, nibs = @nibs, own = List<Fence>(), rest = List<Fence>()
  for i, fence in @fences {
    if is_copy or not chosen.has(i) { rest.push(fence) }
    if not chosen.has(i) { continue }
    own.push(fence)
    moved = fence.map(corner => change.apply(corner))
    if is_copy { fences.push(moved) } else { fences[i] = moved }
    if is_copy { nibs.push(nib else @nibs[i]) } else { nibs[i] = nib else @nibs[i] }
  }

  if fences == @fences { return Board { ..self, nibs } }
  (walls, own_walls, rest_walls) = (walls_of(fences), walls_of(own), walls_of(rest))
  var colors = Map<Spot, Color>()
  for tile in tiles {
    part = shape_at(tile, walls) else continue
    var color = commonest(part, @colors)
    source = tiles.first_where(it => {
      (x, y) = change.apply(it)
      (x - tile.0).abs() < change.scale and (y - tile.1).abs() < change.scale
    })

    if source is some(from) and shape_at(from, own_walls) is some(carried) {
      is_divided = part.size < carried.size * change.scale * change.scale
      stays = is_divided and 2 * part.count(it => carried.has(it)) > part.size
      size = size_of(carried, own_walls) * change.scale * change.scale
      is_under = shape_at(tile, rest_walls) is some(other) and size_of(other, rest_walls) < size
      if not stays and not is_under { color = commonest(carried, @colors) }
    }

    if color is some(paint) { colors[tile] = paint }
  }

  Board { fences, nibs, colors }
}

// Mostly a box, and otherwise just two of its sides.
fn fence_from(edit dice: Rng) -> Fence {
  (x, y) = (2 * dice.below(4), 2 * dice.below(4))
  (far_x, far_y) = (x + 2 * dice.below(6), y + 2 + 2 * dice.below(5))
  open: Fence = [(x, far_y), (x, y), (far_x, y)]
  if dice.below(4) == 0 { open } else { open + [(far_x, far_y), (x, far_y)] }
}

fn colored_picture(edit dice: Rng, fences: [Fence]) -> Picture {
  var picture = Picture(Doodle {})
  for fence in fences {
    picture = picture.with_stroke(stroke_of(fence))
    for _ in 0..3 {
      color = [Color.sky, :lemon, :pink, :lime][dice.below(4)]
      picture = picture.with_fill(point_of(tiles[dice.below(tiles.size)]), color) catch _ {
        continue
      }
    }
  }

  picture
}

fn colors_of(picture: Picture) -> Map<Spot, Color> {
  var colors = Map<Spot, Color>()
  for tile in tiles {
    if picture.color_at(point_of(tile)) is some(color) { colors[tile] = color }
  }

  colors
}

// A change that keeps the corners on the board, and the top left of the box that it puts them in.
fn change_from(edit dice: Rng, corners: [Spot]) -> (Change, Spot) {
  loop {
    change = Change {
      is_flipped: dice.below(2) == 0,
      scale: 1 + dice.below(2),
      quarters: dice.below(4),
    }

    moved = corners.map(corner => change.apply(corner))
    (xs, ys) = (moved.map(it => it.0).sorted(), moved.map(it => it.1).sorted())
    (left, top) = (2 * dice.below(side), 2 * dice.below(side))
    if left + xs[xs.size - 1] - xs[0] <= 2 * side and top + ys[ys.size - 1] - ys[0] <= 2 * side {
      return (Change { ..change, shift: (left - xs[0], top - ys[0]) }, (left, top))
    }
  }
}

test "moves, sizes, turns, flips, copies and widths color the tiles that the model does" (
  seed: u32,
) {
  set_time_limit(120s)
  var dice = random.new(seed), fences = List<Fence>()
  for _ in 0..4 { fences.push(fence_from(edit dice)) }
  var picture = colored_picture(edit dice, fences)
  var board = Board { fences, nibs: fences.map(_ => Nib.medium), colors: colors_of(picture) }
  for _ in 0..3 {
    var chosen = Set<Size>(), corners = List<Spot>()
    for _ in 0..1 + dice.below(3) { chosen.add(Size(dice.below(board.fences.size))) }
    for i in chosen { corners.extend(board.fences[i]) }
    (change, top_left) = change_from(edit dice, corners)
    is_copy = dice.below(4) == 0
    nib: Nib? = if dice.below(2) == 0 { none } else { Nib.all[dice.below(3)] }
    selection = Selection(picture, chosen, is_copy: is_copy)

    // The width is tried by itself first, with the lines where they are.
    stay = Change { is_flipped: false, scale: 1, quarters: 0 }
    expect_alike(
      selection.arranged(Arrangement { nib }),
      board.rearranged(chosen, stay, nib, is_copy),
    )

    board = board.rearranged(chosen, change, nib, is_copy)
    posed = Placement { is_flipped: change.is_flipped, percent: 100 * change.scale }.turned(
      18 * change.quarters
    )
    box = selection.figure.bounds(posed)
    shift = point_of(top_left).minus(Point { x: box.left, y: box.top })
    picture = selection.arranged(Arrangement { placement: Placement { ..posed, shift }, nib })
    expect_alike(picture, board)
  }
}

fn expect_alike(picture: Picture, board: Board) {
  expect picture.doodle.strokes == List.filled_by(board.fences.size, i => {
    Stroke { ..stroke_of(board.fences[i]), nib: board.nibs[i] }
  })

  expect colors_of(picture) == board.colors

  // A reload and an undo both start from the doodle alone.
  expect Picture(picture.doodle).patches == picture.patches
}
