// Runs of edits on a board of square tiles, against a model that's written from the README and only
// knows which tiles have a wall between them.
import random
import ./colors { Color }
import ./doodle { Doodle, Stroke }
import ./picture { Picture, Refusal }
import ./point { Point }
import ./sketches { at, line }

const side = 4
const tile_size = 30

type Tile = Int where 0 <= it < side * side
type Mark = Int where 0 <= it <= side

// A line along the edges of the tiles: all the way around a box, or just along its top and left.
data Fence { from: (Mark, Mark), to: (Mark, Mark), is_closed: Bool }

type Edit = draw(Fence) | pour(Tile, Color?) | erase(List<Int>)

fn Fence.corners(self) -> List<(Int, Int)> {
  ((x, y), (far_x, far_y)) = (@from, @to)
  open: List<(Int, Int)> = [(x, far_y), (x, y), (far_x, y)]
  if @is_closed { open + [(far_x, far_y), (x, far_y)] } else { open }
}

fn Fence.stroke(self) -> Stroke {
  line(@corners().map(((x, y)) => (100 + x * tile_size, 100 + y * tile_size)))
}

// Whether it's between two tiles that are side by side. Their edge has its middle at a half.
fn Fence.parts(self, a: (Int, Int), b: (Int, Int)) -> Bool {
  (x, y, corners) = (a.0 + b.0 + 1, a.1 + b.1 + 1, @corners())
  for i in 1..corners.size {
    (from, to) = (corners[i - 1], corners[i])
    if 2 * min(from.0, to.0) <= x <= 2 * max(from.0, to.0)
        and 2 * min(from.1, to.1) <= y <= 2 * max(from.1, to.1) {
      return true
    }
  }

  false
}

// The tiles that paint would run to, or none if it would run off the board.
fn puddle(fences: [Fence], start: Tile) -> List<Int>? {
  var wet: List<(Int, Int)> = [(start % side, start / side)], done = 0
  while done < wet.size {
    (x, y) = wet[done]
    for next in [(x - 1, y), (x + 1, y), (x, y - 1), (x, y + 1)] {
      if wet.has(next) or fences.any(fence => fence.parts((x, y), next)) { continue }
      if not (0 <= next.0 < side and 0 <= next.1 < side) { return none }
      wet.push(next)
    }

    done += 1
  }

  wet.map(((x, y)) => y * side + x)
}

data Board { fences: List<Fence> = [], colors: List<Color?> = List.filled(side * side, none) }

// Returns false if the paint would leak out.
fn Board.pour(edit self, tile: Tile, color: Color?) -> Bool {
  tiles = puddle(@fences, tile) else return false
  for wet in tiles { @colors[wet] = color }
  true
}

fn Board.erase(edit self, erased: Set<Size>) {
  for i in reverse 0..@fences.size {
    if erased.has(i) { _ = @fences.remove(i) }
  }

  @colors = List.filled_by(side * side, tile => commonest(puddle(@fences, tile) else [], @colors))
}

// A tie goes to the color that's first in the palette.
fn commonest(tiles: [Int], colors: [Color?]) -> Color? {
  var best: Color? = none, most = max(tiles.count(tile => colors[tile] is none), 1)
  for color in reverse Color.all {
    count = tiles.count(tile => colors[tile] == color)
    if count >= most { (best, most) = (color, count) }
  }

  best
}

fn middle_of(tile: Int) -> Point {
  at(115 + tile % side * tile_size, 115 + tile / side * tile_size)
}

fn colors_of(picture: Picture) -> List<Color?> {
  List.filled_by(side * side, tile => picture.color_at(middle_of(tile)))
}

// Generated lists are short, and seldom color a shape and then erase part of it. These do.
fn edits_from(seed: u32) -> List<Edit> {
  var dice = random.new(seed), edits = List<Edit>()
  edits.push(:draw(Fence { from: (0, 0), to: (side, 1 + dice.below(side)), is_closed: true }))
  for _ in 0..30 {
    from = (dice.below(side + 1), dice.below(side + 1))
    to = (dice.below(side + 1), dice.below(side + 1))
    edits.push(match dice.below(10) {
      0..=2 => :draw(Fence { from, to, is_closed: dice.below(2) == 0 })
      3..=6 => :pour(dice.below(side * side), Color.all[dice.below(Color.all.size)])
      7 => :pour(dice.below(side * side), none)
      else => :erase(List.filled_by(1 + dice.below(2), _ => dice.below(100)))
    })
  }

  edits
}

fn check_edits(edits: [Edit]) {
  var picture = Picture(Doodle {}), board = Board {}
  for step in edits {
    before = colors_of(picture)
    match step {
      :draw(fence) => {
        picture = picture.with_stroke(fence.stroke())
        board.fences.push(fence)
        expect colors_of(picture) == before
      }
      :pour(tile, color) => if board.pour(tile, color) {
        picture = picture.with_fill(middle_of(tile), color)
      } else if color is none {
        expect picture.with_fill(middle_of(tile), none).doodle == picture.doodle
      } else {
        expect picture.with_fill(middle_of(tile), color) fails Refusal.not_enclosed
      }
      :erase(choices) => if not board.fences.is_empty() {
        erased: Set<Size> = Set.of(choices.map(choice => Size(choice % board.fences.size)))
        picture = picture.without(erased)
        board.erase(erased)

        // Whatever the rule is, a closed shape ends up as some part of it was. So no color comes
        // from outside it or from underneath, and one that filled it isn't lost.
        for tile, color in colors_of(picture) {
          shape = puddle(board.fences, tile) else continue
          expect shape.any(part => before[part] == color)
        }
      }
    }

    expect colors_of(picture) == board.colors
    for tile, color in colors_of(picture) {
      if color is not none { expect puddle(board.fences, tile) is not none }
    }
  }

  expect picture.doodle.strokes == board.fences.map(fence => fence.stroke())

  // A reload and an undo both start from the doodle alone.
  expect Picture(picture.doodle).patches == picture.patches
}

test "drawing, filling, wiping and erasing color the tiles that the model does" (seed: u32) {
  set_time_limit(120s)
  check_edits(edits_from(seed))
}
