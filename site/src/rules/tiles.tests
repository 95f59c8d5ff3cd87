// Runs of edits on a board of square tiles, against a model that's written from the README's rules
// on color.
import random { Rng }
import ./boards { Board, Fence, Spot, commonest, fence_between, walls_of }
import ./colors { Color }
import ./doodle { Doodle }
import ./picture { Picture, Refusal }

const board = Board { side: 4, margin: 100 }
const tiles = board.tiles()

type Edit = draw(Fence) | pour(Spot, Color?) | erase(List<Int>)

data Model { fences: List<Fence> = [], colors: Map<Spot, Color> = Map() }

fn Model.shape_at(self, tile: Spot) -> List<Spot>? { board.shape_at(tile, walls_of(@fences)) }

// Returns false if the paint would leak out.
fn Model.pour(edit self, tile: Spot, color: Color?) -> Bool {
  shape = @shape_at(tile) else return false
  for wet in shape {
    if color is some(paint) { @colors[wet] = paint } else { _ = @colors.swap_remove(wet) }
  }

  true
}

fn Model.erase(edit self, erased: Set<Size>) {
  for i in reverse 0..@fences.size {
    if erased.has(i) { _ = @fences.remove(i) }
  }

  var colors = Map<Spot, Color>()
  for tile in tiles {
    if commonest(@shape_at(tile) else [], @colors) is some(color) { colors[tile] = color }
  }

  @colors = colors
}

fn corner_from(edit dice: Rng) -> Spot {
  (2 * dice.below(board.side + 1), 2 * dice.below(board.side + 1))
}

// Generated lists are short, and seldom color a shape and then erase part of it. These do.
fn edits_from(seed: u32) -> List<Edit> {
  var dice = random.new(seed), edits = List<Edit>()
  edits.push(:draw(fence_between((0, 0), (2 * board.side, 2 + 2 * dice.below(board.side)), true)))
  for _ in 0..30 {
    from = corner_from(edit dice)
    to = corner_from(edit dice)
    edits.push(match dice.below(10) {
      0..=2 => :draw(fence_between(from, to, dice.below(2) == 0))
      3..=6 => :pour(tiles[dice.below(tiles.size)], Color.all[dice.below(Color.all.size)])
      7 => :pour(tiles[dice.below(tiles.size)], none)
      else => :erase(List.filled_by(1 + dice.below(2), _ => dice.below(100)))
    })
  }

  edits
}

fn check_edits(edits: [Edit]) {
  var picture = Picture(Doodle {}), model = Model {}
  for step in edits {
    before = board.colors_of(picture)
    match step {
      :draw(fence) => {
        picture = picture.with_stroke(board.stroke_of(fence))
        model.fences.push(fence)
        expect board.colors_of(picture) == before
      }
      :pour(tile, color) => if model.pour(tile, color) {
        picture = picture.with_fill(board.point_of(tile), color)
      } else if color is none {
        expect picture.with_fill(board.point_of(tile), none).doodle == picture.doodle
      } else {
        expect picture.with_fill(board.point_of(tile), color) fails Refusal.not_enclosed
      }
      :erase(choices) => if not model.fences.is_empty() {
        erased: Set<Size> = Set.of(choices.map(choice => Size(choice % model.fences.size)))
        picture = picture.without(erased)
        model.erase(erased)

        // Whatever the rule is, a closed shape ends up as some part of it was. So no color comes
        // from outside it or from underneath, and one that filled it isn't lost.
        after = board.colors_of(picture)
        for tile in tiles {
          shape = model.shape_at(tile) else continue
          expect shape.any(part => before.get(part) == after.get(tile))
        }
      }
    }

    expect board.colors_of(picture) == model.colors
    for tile, _ in board.colors_of(picture) { expect model.shape_at(tile) is not none }
  }

  expect picture.doodle.strokes == model.fences.map(fence => board.stroke_of(fence))

  // A reload and an undo both start from the doodle alone.
  expect Picture(picture.doodle).patches == picture.patches
}

test "drawing, filling, wiping and erasing color the tiles that the model does" (seed: u32) {
  set_time_limit(120s)
  check_edits(edits_from(seed))
}
