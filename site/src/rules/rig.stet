// The rig has the last word on where each knot goes. The pens only make wishes, so whatever they
// wish for, joints hold, seams stay shut and leashes aren't broken.
import graph { UnionFind }
import ./leashes { limit, longest_leash, rein_in, segment_leashes }
import ./point { Point }
import ./seams { Pin, all_hold, are_pins_of, find_pins }
import ./web { Thread, Web }

// The two ends of a stitch are one joint, and move as one. Any other knot is a joint by itself. A
// joint is known by the number of its first knot.
pub type Rig {
  pub readonly web: Web,
  pub readonly pins: List<Pin>,
  joints: List<Size>,
  leashes: List<Int>,
}
  claim @joints.size == @web.knots.size and @leashes.size == @web.knots.size
  claim every joint in @joints { joint < @web.knots.size }
  claim every leash in @leashes { 0 <= leash <= longest_leash }
  claim holds_stitches(@web, @joints)
  claim respects_neighbors(@web, @joints, @leashes)
  claim are_needed(@web, @joints, @leashes)
  claim are_pins_of(@pins, @web)

spec fn holds_stitches(web: Web, joints: [Size]) -> Bool {
  every thread in web.threads {
    if thread.is_stitch { joints[thread.first()] == joints[thread.last()] }
  }
}

spec fn respects_neighbors(web: Web, joints: [Size], leashes: [Int]) -> Bool {
  every thread in web.threads {
    every neighbor in web.threads {
      if web.piece_of(thread) != web.piece_of(neighbor) {
        every knot in thread.knots {
          leashes[joints[knot]] <= limit(thread.segment, neighbor.segment)
        }
      }
    }
  }
}

// Holding everything still would respect the neighbors too. So a leash is short only if a thread
// through its joint has an unconnected neighbor that sets just that limit.
spec fn are_needed(web: Web, joints: [Size], leashes: [Int]) -> Bool {
  opaque

  every joint, leash in leashes {
    leash == longest_leash or any thread in web.threads {
      is_limit_of(web, thread, leash)
        and any knot in thread.knots { knot < joints.size and joints[knot] == joint }
    }
  }
}

spec fn is_limit_of(web: Web, thread: Thread, leash: Int) -> Bool {
  any neighbor in web.threads {
    web.piece_of(thread) != web.piece_of(neighbor)
      and leash == limit(thread.segment, neighbor.segment)
  }
}

pub fn Rig.new(take web: Web) -> Rig {
  claim identical(result.web, web)

  joints = joints_of(web)
  leashes = joint_leashes(web, joints)
  Rig { pins: find_pins(web), web, joints, leashes }
}

pub fn Rig.joint(self, knot: Size) -> Size { @joints[knot] }
pub fn Rig.leash(self, knot: Size) -> Int { @leashes[@joints[knot]] }

// Where each knot goes, given the step that each would like to take. A piece whose wishes would
// open a seam is calmed until they don't, which at worst leaves it as it was drawn.
pub fn Rig.pose(self, wishes: [Point]) -> List<Point> {
  claim result.size == @web.knots.size
  claim keeps_stitches(@web, result)
  claim keeps_limits(@web, result)
  claim all_hold(@pins, result)

  // Wishes that open no seam are held back only by the leashes.
  claim if all_hold(@pins, @leashed(wishes)) { result == @leashed(wishes) }

  var steps: List<Point> = wishes, pose = @leashed(wishes)
  spec wished = pose
  loop {
    invariant pose.size == @web.knots.size
      and keeps_stitches(@web, pose)
      and keeps_limits(@web, pose)
    invariant pose == wished or not all_hold(@pins, wished)

    gaping = @gaping_pieces(pose)
    if gaping.is_empty() { return pose }
    for knot, piece in @web.pieces {
      if gaping.has(piece) {
        steps[knot] = Point { x: steps[knot].x * 3 / 4, y: steps[knot].y * 3 / 4 }
      }
    }

    pose = @leashed(steps)
  }
}

fn Rig.gaping_pieces(self, pose: [Point]) -> Set<Size> {
  claim result.is_empty() == all_hold(@pins, pose)

  var pieces = Set<Size>()
  for pin in @pins {
    if not pin.holds(pose) { pieces.add(@web.pieces[pin.knot]) }
  }

  pieces
}

fn Rig.leashed(self, wishes: [Point]) -> List<Point> {
  claim result.size == @web.knots.size
  claim keeps_stitches(@web, result)
  claim keeps_limits(@web, result)

  // A joint gets its wish in full if its leash is long enough.
  claim every knot, home in @web.knots {
    wish = wishes[@joints[knot]]
    if wish.dot(wish) <= @leash(knot) * @leash(knot) { result[knot] == home.plus(wish) }
  }

  List.filled_by(@web.knots.size, knot => {
    @web.knots[knot].plus(rein_in(wishes[@joints[knot]], @leash(knot)))
  })
}

// Lines that touch without crossing stay exactly as close as they were, where they touch.
pub spec fn keeps_stitches(web: Web, pose: [Point]) -> Bool {
  every thread in web.threads {
    if thread.is_stitch {
      pose[thread.last()].minus(pose[thread.first()])
        == web.knots[thread.last()].minus(web.knots[thread.first()])
    }
  }
}

// No knot strays farther than the longest leash, or than any unconnected neighbor allows.
pub spec fn keeps_limits(web: Web, pose: [Point]) -> Bool {
  (every knot in 0..web.knots.size { is_within(pose[knot], web.knots[knot], longest_leash) })
    and every thread in web.threads {
      every neighbor in web.threads {
        if web.piece_of(thread) != web.piece_of(neighbor) {
          every knot in thread.knots {
            is_within(pose[knot], web.knots[knot], limit(thread.segment, neighbor.segment))
          }
        }
      }
    }
}

spec fn is_within(point: Point, home: Point, reach: Int) -> Bool {
  (point.x - home.x) * (point.x - home.x) + (point.y - home.y) * (point.y - home.y) <= reach * reach
}

fn joints_of(web: Web) -> List<Size> {
  claim result.size == web.knots.size and every joint in result { joint < web.knots.size }
  claim holds_stitches(web, result)

  var joints = UnionFind()
  for i, thread in web.threads {
    invariant every done in web.threads[..i] {
      if done.is_stitch {
        joints.smallest_in_set(done.first()) == joints.smallest_in_set(done.last())
      }
    }

    if thread.is_stitch { _ = joints.union(thread.first(), thread.last()) }
  }

  joints.labels(web.knots.size)
}

// A joint has the shortest leash of any thread that runs through it.
fn joint_leashes(web: Web, joints: [Size]) -> List<Int> {
  proved require joints.size == web.knots.size and every joint in joints { joint < joints.size }
  claim result.size == web.knots.size and every leash in result { 0 <= leash <= longest_leash }
  claim respects_neighbors(web, joints, result) and are_needed(web, joints, result)

  limits = thread_leashes(web)
  var leashes = List.filled(web.knots.size, longest_leash)
  for i, thread in web.threads {
    invariant are_needed(web, joints, leashes)

    for knot in thread.knots {
      leashes[joints[knot]] = min(leashes[joints[knot]], limits[i])
    }
  }

  prove every i, thread in web.threads {
    every knot in thread.knots { leashes[joints[knot]] <= limits[i] }
  }

  leashes
}

fn thread_leashes(web: Web) -> List<Int> {
  claim result.size == web.threads.size and every leash in result { 0 <= leash <= longest_leash }
  claim every i, thread in web.threads {
    every neighbor in web.threads {
      if web.piece_of(thread) != web.piece_of(neighbor) {
        result[i] <= limit(thread.segment, neighbor.segment)
      }
    }
  }

  claim every i, thread in web.threads {
    result[i] == longest_leash or is_limit_of(web, thread, result[i])
  }

  segments = web.threads.map(thread => thread.segment)
  pieces = web.threads.map(thread => web.piece_of(thread))
  segment_leashes(segments, pieces)
}
