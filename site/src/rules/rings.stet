// Walks around the web as one would a maze, with one hand on the wall. Each walk is a ring that
// goes around the inside of an enclosed area, or around the outside of a piece.
import ./bounds { Bounds }
import ./point { Point }
import ./segment { Segment }
import ./vector { Vector }
import ./weaving { has_step }
import ./web { Web }

part proofs/rings

// The ink between two knots, and the first stroke that put ink there.
pub data Wall { stroke: Size, rings: (Size, Size) }

pub data Ring {
  knots: List<Size>,
  bounds: Bounds,
  // Twice the area that it goes around. It's positive only for the inside of an area.
  size: Int,
}

// One side of a wall. Sides come in pairs, so the other side of number `n` is `n ^ 1`.
data Side { from: Size, to: Size, stroke: Size }

// Whether every step of a ring is along a thread, including the one back to its start.
pub spec fn follows_threads(ring: [Size], web: Web) -> Bool {
  opaque

  ring.is_empty()
    or (are_linked(web, ring[ring.size - 1], ring[0])
      and every i in 1..ring.size { are_linked(web, ring[i - 1], ring[i]) })
}

pub spec fn are_linked(web: Web, a: Int, b: Int) -> Bool {
  opaque

  any thread in web.threads { has_step(thread.knots, a, b) or has_step(thread.knots, b, a) }
}

pub fn find_rings(web: Web) -> (List<Ring>, List<Wall>) {
  claim every ring in result.0 { follows_threads(ring.knots, web) }

  sides = sides_of(web)
  next = next_sides(web, sides)
  var rings = List<Ring>(), ring_of: List<Size?> = List.filled(sides.size, none)
  for start in 0..sides.size {
    knots = walk(web, sides, next, start, edit ring_of, rings.size)
    if ring_through(web, knots) is some(ring) { rings.push(ring) }
  }

  walked: List<Size> = ring_of.map(ring => ring else panic("every side has been walked"))
  walls = List.filled_by(sides.size / 2, i => {
    Wall { stroke: sides[2 * i].stroke, rings: (walked[2 * i], walked[2 * i + 1]) }
  })

  (rings, walls)
}

// The knots around the ring that `start` is on, or none of them if it has been walked already.
fn walk(
  web: Web,
  sides: [Side],
  next: [Size],
  start: Size,
  edit ring_of: List<Size?>,
  ring: Size,
) -> List<Size> {
  proved require lead_on(sides, next)
    and every side in sides { are_linked(web, side.from, side.to) }
  proved require start < sides.size
    and ring_of.size == sides.size
    and has_whole_rings(next, ring_of)
  claim follows_threads(result, web)
  claim ring_of.size == sides.size and has_whole_rings(next, ring_of)

  var knots = List<Size>(), side = start
  spec var previous = start
  while ring_of[side] is none {
    invariant every i in 1..knots.size { are_linked(web, knots[i - 1], knots[i]) }
    invariant if knots.is_empty() {
      side == start and has_whole_rings(next, ring_of)
    } else {
      knots[0] == sides[start].from
        and knots[knots.size - 1] == sides[previous].from
        and next[previous] == side
        and ring_of[previous] is not none
        and ring_of[start] is not none
        and (side == start or ring_of[side] is none)
        and every other in 0..sides.size {
          ring_of[next[other]] is none or next[other] == start or ring_of[other] is not none
        }
    }

    ring_of[side] = ring
    knots.push(sides[side].from)
    spec previous = side
    side = next[side]
  }

  knots
}

// Strokes that retrace each other make one wall.
fn sides_of(web: Web) -> List<Side> {
  claim are_paired(result) and every side in result { are_linked(web, side.from, side.to) }

  var first_strokes = Map<(Int, Int), Size>()
  for thread in web.threads {
    invariant every (a, b), _ in first_strokes { are_linked(web, a, b) and are_linked(web, b, a) }

    for i in 1..thread.knots.size {
      invariant every (a, b), _ in first_strokes { are_linked(web, a, b) and are_linked(web, b, a) }

      (a, b) = (thread.knots[i - 1], thread.knots[i])
      edit first = first_strokes.get_or_insert((min(a, b), max(a, b)), thread.stroke)
      first = min(first, thread.stroke)
    }
  }

  var sides = List<Side>()
  for (a, b), stroke in first_strokes {
    sides.push(Side { from: a, to: b, stroke })
    sides.push(Side { from: b, to: a, stroke })
  }

  sides
}

// At each knot the walk takes the sharpest right turn, or turns back if the line ends there.
fn next_sides(web: Web, sides: [Side]) -> List<Size> {
  proved require are_paired(sides)
  claim lead_on(sides, result)

  var leaving = List.filled(web.knots.size, List<Size>())
  for i, side in sides {
    invariant every knot, exits in leaving { are_exits(sides, exits, knot, i) }
    invariant every done in sides[..i] { done.from < leaving.size }

    leaving[side.from].push(i)
  }

  proof partners_face(sides)
  var next: List<Size> = List.filled(sides.size, 0)
  for knot, exits in leaving {
    invariant next.size == sides.size and lead_on_before(sides, next, knot)

    var around = copy exits
    around.sort_with((a, b) => heading(web, sides[a]) < heading(web, sides[b]))
    proof exits_in_any_order(sides, exits, around, knot)
    spec before = next
    turn_at(around, edit next)
    proof leads_on_at_one_more(sides, around, before, next, knot)
  }

  next
}

// A walk that comes in along one exit leaves by the one before it.
fn turn_at(exits: [Size], edit next: List<Size>) {
  proved require are_distinct(exits)
  claim is_turned(exits, old next, next, exits.size)

  for i, exit in exits {
    invariant is_turned(exits, old next, next, i)

    next[exit ^ 1] = exits[if i == 0 { exits.size - 1 } else { i - 1 }]
  }
}

fn heading(web: Web, side: Side) -> F64 {
  step = web.knots[side.to].minus(web.knots[side.from])
  F64(step.y).atan2(F64(step.x))
}

fn ring_through(web: Web, take knots: List<Size>) -> Ring? {
  claim if result is some(ring) { ring.knots == old knots }

  corners = knots.map(knot => web.knots[knot])
  bounds = try Bounds.around(corners)
  var size = 0
  for i, corner in corners { size += corner.cross(corners[(i + 1) % corners.size]) }
  Ring { knots, bounds, size }
}

// How many times the ring goes clockwise around `point`, when its knots are at `places`.
pub fn winding(knots: [Size], places: [Point], point: Point) -> Int {
  var turns = 0
  for i, knot in knots {
    (from, to) = (places[knot], places[knots[(i + 1) % knots.size]])
    side = to.minus(from).cross(point.minus(from))
    if from.y <= point.y < to.y and side > 0 { turns += 1 }
    if to.y <= point.y < from.y and side < 0 { turns -= 1 }
  }

  turns
}

// A point in the area that these rings bound, or none if it's all less than about a pixel wide. The
// point is far enough from them to stay inside when a new knot bends an edge by a rounding.
pub fn point_within(rings: [List<Size>], places: [Point]) -> Point? {
  edges = edges_of(rings, places)
  for edge in edges {
    // The area is on the right of each edge.
    ahead = Vector.of(edge.step()).direction()
    point =
      edge.from.toward(edge.to, 1, 2).plus((Vector { x: -ahead.y, y: ahead.x } / 2.0).rounded())
    is_inside = rings.sum(ring => winding(ring, places, point)) != 0
    if is_inside and is_clear_of(edges, point) { return point }
  }

  none
}

pub fn is_clear_of(edges: [Segment], point: Point) -> Bool {
  edges.all(edge => edge.gap_to(point) >= 3)
}

pub fn edges_of(rings: [List<Size>], places: [Point]) -> List<Segment> {
  rings.flat_map(ring => List.filled_by(ring.size, i => {
    Segment { from: places[ring[i]], to: places[ring[(i + 1) % ring.size]], radius: 0 }
  }))
}
