// Makes connected lines move together wherever they're near each other. Each piece of the picture
// hangs on a grid of pegs of its own. The knots pull on the pegs around them, and then follow those
// pegs, so where two pens meet their motions blend without a kink.
import ./point { pixel }
import ./vector { Vector }
import ./web { Web }

const peg_spacing = 12 * pixel

// A knot's four ties have shares that add up to 1.
data Tie { peg: Size, share: F64 }

pub type Mesh { ties: List<List<Tie>>, peg_count: Size }

pub data Pull { knot: Size, motion: Vector }

pub fn Mesh.new(web: Web) -> Mesh {
  var pegs = Map<(Size, Int, Int), Size>(), ties = List<List<Tie>>()
  for knot, point in web.knots {
    var around = List<Tie>()
    for (column, across) in pegs_beside(point.x) {
      for (row, down) in pegs_beside(point.y) {
        unused = pegs.size
        peg = pegs.get_or_insert((web.pieces[knot], column, row), unused)
        around.push(Tie { peg, share: across * down })
      }
    }

    ties.push(around)
  }

  Mesh { ties, peg_count: pegs.size }
}

// The pegs on each side of a position, with a larger share for the nearer.
fn pegs_beside(position: Int) -> [(Int, F64); 2] {
  part = F64(position % peg_spacing) / F64(peg_spacing)
  [(position / peg_spacing, 1.0 - part), (position / peg_spacing + 1, part)]
}

// How each knot moves once the pulls have been shared out.
pub fn Mesh.blend(self, pulls: [Pull]) -> List<Vector> {
  var totals = List.filled(@peg_count, Vector {}), weights = List.filled(@peg_count, 0.0)
  for pull in pulls {
    for tie in @ties[pull.knot] {
      totals[tie.peg] += pull.motion * tie.share
      weights[tie.peg] += tie.share
    }
  }

  @ties.map(ties => {
    var motion = Vector {}
    for tie in ties {
      if weights[tie.peg] > 0.0 { motion += totals[tie.peg] * (tie.share / weights[tie.peg]) }
    }

    motion
  })
}
