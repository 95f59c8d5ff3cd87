// Rearranges fences on a board of square tiles, against a model that's written from the README's
// rules on color.
import random { Rng }
import ./boards { Board, Fence, Spot, commonest, fence_between, walls_of }
import ./colors { Color }
import ./doodle { Doodle, Nib, Stroke }
import ./picture { Picture }
import ./placement { Placement }
import ./point { Point }
import ./selection { Arrangement, Selection }

const board = Board { side: 10, margin: 150 }
const tiles = board.tiles()

// How many tiles a shape's outline goes around, with any islands.
fn size_of(shape: [Spot], walls: Set<Spot>) -> Int {
  outline = board.flood((shape[0].0, shape[0].1 - 1), walls) else panic("walls are on the board")
  board.shape_at(shape[0], outline)?.size else panic("an outline is closed")
}

data Change { is_flipped: Bool, scale: Int, quarters: Int, shift: Spot = (0, 0) }

fn Change.apply(self, spot: Spot) -> Spot {
  var (x, y) = (if @is_flipped { -spot.0 } else { spot.0 }, spot.1)
  for _ in 0..@quarters { (x, y) = (-y, x) }
  (x * @scale + @shift.0, y * @scale + @shift.1)
}

data Model { fences: List<Fence>, nibs: List<Nib>, colors: Map<Spot, Color> }

fn Model.rearranged(self, chosen: Set<Size>, change: Change, nib: Nib?, is_copy: Bool) -> Model {
  var fences = @fences, nibs = @nibs, own = List<Fence>(), rest = List<Fence>()
  for i, fence in @fences {
    if is_copy or not chosen.has(i) { rest.push(fence) }
    if not chosen.has(i) { continue }
    own.push(fence)
    moved = fence.map(corner => change.apply(corner))
    if is_copy { fences.push(moved) } else { fences[i] = moved }
    if is_copy { nibs.push(nib else @nibs[i]) } else { nibs[i] = nib else @nibs[i] }
  }

  if fences == @fences { return Model { ..self, nibs } }
  (walls, own_walls, rest_walls) = (walls_of(fences), walls_of(own), walls_of(rest))
  var colors = Map<Spot, Color>()
  for tile in tiles {
    part = board.shape_at(tile, walls) else continue
    var color = commonest(part, @colors)
    source = tiles.first_where(it => {
      (x, y) = change.apply(it)
      (x - tile.0).abs() < change.scale and (y - tile.1).abs() < change.scale
    })

    if source is some(from) and board.shape_at(from, own_walls) is some(carried) {
      is_divided = part.size < carried.size * change.scale * change.scale
      stays = is_divided and 2 * part.count(it => carried.has(it)) > part.size
      size = size_of(carried, own_walls) * change.scale * change.scale
      is_under =
        board.shape_at(tile, rest_walls) is some(other) and size_of(other, rest_walls) < size
      if not stays and not is_under { color = commonest(carried, @colors) }
    }

    if color is some(paint) { colors[tile] = paint }
  }

  Model { fences, nibs, colors }
}

// Mostly a box, and otherwise just two of its sides.
fn fence_from(edit dice: Rng) -> Fence {
  (x, y) = (2 * dice.below(4), 2 * dice.below(4))
  (far_x, far_y) = (x + 2 * dice.below(6), y + 2 + 2 * dice.below(5))
  fence_between((x, y), (far_x, far_y), dice.below(4) != 0)
}

fn colored_picture(edit dice: Rng, fences: [Fence]) -> Picture {
  var picture = Picture(Doodle {})
  for fence in fences {
    picture = picture.with_stroke(board.stroke_of(fence))
    for _ in 0..3 {
      color = [Color.sky, :lemon, :pink, :lime][dice.below(4)]
      picture = picture.with_fill(board.point_of(tiles[dice.below(tiles.size)]), color) catch _ {
        continue
      }
    }
  }

  picture
}

// A change that keeps the corners on the board, and the top left of the box that it puts them in.
fn change_from(edit dice: Rng, corners: [Spot]) -> (Change, Spot) {
  loop {
    change = Change {
      is_flipped: dice.below(2) == 0,
      scale: 1 + dice.below(2),
      quarters: dice.below(4),
    }

    moved = corners.map(corner => change.apply(corner))
    (xs, ys) = (moved.map(it => it.0).sorted(), moved.map(it => it.1).sorted())
    (left, top) = (2 * dice.below(board.side), 2 * dice.below(board.side))
    if max(left + xs[xs.size - 1] - xs[0], top + ys[ys.size - 1] - ys[0]) <= 2 * board.side {
      return (Change { ..change, shift: (left - xs[0], top - ys[0]) }, (left, top))
    }
  }
}

test "moves, sizes, turns, flips, copies and widths color the tiles that the model does" (
  seed: u32,
) {
  set_time_limit(120s)
  var dice = random.new(seed), fences = List<Fence>()
  for _ in 0..4 { fences.push(fence_from(edit dice)) }
  var picture = colored_picture(edit dice, fences)
  var model = Model { fences, nibs: fences.map(_ => Nib.medium), colors: board.colors_of(picture) }
  for _ in 0..3 {
    var chosen = Set<Size>(), corners = List<Spot>()
    for _ in 0..1 + dice.below(3) { chosen.add(Size(dice.below(model.fences.size))) }
    for i in chosen { corners.extend(model.fences[i]) }
    (change, top_left) = change_from(edit dice, corners)
    is_copy = dice.below(4) == 0
    nib: Nib? = if dice.below(2) == 0 { none } else { Nib.all[dice.below(3)] }
    selection = Selection(picture, chosen, is_copy: is_copy)

    // The width is tried by itself first, with the lines where they are.
    stay = Change { is_flipped: false, scale: 1, quarters: 0 }
    expect_alike(
      selection.arranged(Arrangement { nib }),
      model.rearranged(chosen, stay, nib, is_copy),
    )

    model = model.rearranged(chosen, change, nib, is_copy)
    posed = Placement { is_flipped: change.is_flipped, percent: 100 * change.scale }.turned(
      18 * change.quarters
    )
    box = selection.figure.bounds(posed)
    shift = board.point_of(top_left).minus(Point { x: box.left, y: box.top })
    picture = selection.arranged(Arrangement { placement: Placement { ..posed, shift }, nib })
    expect_alike(picture, model)
  }
}

fn expect_alike(picture: Picture, model: Model) {
  expect picture.doodle.strokes == List.filled_by(model.fences.size, i => {
    Stroke { ..board.stroke_of(model.fences[i]), nib: model.nibs[i] }
  })

  expect board.colors_of(picture) == model.colors

  // A reload and an undo both start from the doodle alone.
  expect Picture(picture.doodle).patches == picture.patches
}
