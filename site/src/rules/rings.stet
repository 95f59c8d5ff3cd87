// Walks around the web as one would a maze, with one hand on the wall. Each walk is a ring that
// goes around the inside of an enclosed area, or around the outside of a piece.
import ./bounds { Bounds }
import ./point { Point }
import ./web { Web }

// The ink between two knots, and the first stroke that put ink there.
pub data Wall { stroke: Size, rings: (Size, Size) }

pub data Ring {
  knots: List<Size>,
  bounds: Bounds,
  // Twice the area that it goes around. It's positive only for the inside of an area.
  size: Int,
}

// One side of a wall. Sides come in pairs, so the other side of number `n` is `n ^ 1`.
data Side { from: Size, to: Size, stroke: Size }

pub fn find_rings(web: Web) -> (List<Ring>, List<Wall>) {
  sides = sides_of(web)
  next = next_sides(web, sides)
  var rings = List<Ring>(), ring_of: List<Size?> = List.filled(sides.size, none)
  for start in 0..sides.size {
    var knots = List<Size>(), side = start
    while ring_of[side] is none {
      ring_of[side] = rings.size
      knots.push(sides[side].from)
      side = next[side]
    }

    if ring_through(web, knots) is some(ring) { rings.push(ring) }
  }

  walked: List<Size> = ring_of.map(ring => ring else panic("every side has been walked"))
  walls = List.filled_by(sides.size / 2, i => {
    Wall { stroke: sides[2 * i].stroke, rings: (walked[2 * i], walked[2 * i + 1]) }
  })

  (rings, walls)
}

// Strokes that retrace each other make one wall.
fn sides_of(web: Web) -> List<Side> {
  var first_strokes = Map<(Int, Int), Size>()
  for thread in web.threads {
    for i in 1..thread.knots.size {
      (a, b) = (thread.knots[i - 1], thread.knots[i])
      edit first = first_strokes.get_or_insert((min(a, b), max(a, b)), thread.stroke)
      first = min(first, thread.stroke)
    }
  }

  var sides = List<Side>()
  for (a, b), stroke in first_strokes {
    sides.push(Side { from: a, to: b, stroke })
    sides.push(Side { from: b, to: a, stroke })
  }

  sides
}

// At each knot the walk takes the sharpest right turn, or turns back if the line ends there.
fn next_sides(web: Web, sides: [Side]) -> List<Size> {
  var leaving = List.filled(web.knots.size, List<Size>())
  for i, side in sides { leaving[side.from].push(i) }

  var next: List<Size> = List.filled(sides.size, 0)
  for edit exits in leaving {
    exits.sort_with((a, b) => heading(web, sides[a]) < heading(web, sides[b]))
    for i, exit in exits { next[exit ^ 1] = exits[(i + exits.size - 1) % exits.size] }
  }

  next
}

fn heading(web: Web, side: Side) -> F64 {
  step = web.knots[side.to].minus(web.knots[side.from])
  F64(step.y).atan2(F64(step.x))
}

fn ring_through(web: Web, take knots: List<Size>) -> Ring? {
  corners = knots.map(knot => web.knots[knot])
  bounds = try Bounds.around(corners)
  var size = 0
  for i, corner in corners { size += corner.cross(corners[(i + 1) % corners.size]) }
  Ring { knots, bounds, size }
}

// How many times the ring goes clockwise around `point`, when its knots are at `places`.
pub fn winding(knots: [Size], places: [Point], point: Point) -> Int {
  var turns = 0
  for i, knot in knots {
    (from, to) = (places[knot], places[knots[(i + 1) % knots.size]])
    side = to.minus(from).cross(point.minus(from))
    if from.y <= point.y < to.y and side > 0 { turns += 1 }
    if to.y <= point.y < from.y and side < 0 { turns -= 1 }
  }

  turns
}
