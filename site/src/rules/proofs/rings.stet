// Why each walk ends where it began: no two sides lead on to the same one.
part of rings

spec fn partner(side: Int) -> Int {
  if side % 2 == 0 { side + 1 } else { side - 1 }
}

spec fn are_paired(sides: [Side]) -> Bool {
  sides.size % 2 == 0 and every i in 0..sides.size {
    if i % 2 == 1 {
      sides[i].from == sides[i - 1].to and sides[i].to == sides[i - 1].from
    }
  }
}

spec fn face_each_other(sides: [Side]) -> Bool {
  every i, side in sides {
    0 <= partner(i) < sides.size and sides[partner(i)].from == side.to
  }
}

proof fn partners_face(sides: [Side]) {
  require are_paired(sides)
  claim face_each_other(sides)
}

// Each side that ends before `knot` leads on to one that starts there, which no other side does.
spec fn lead_on_before(sides: [Side], next: [Size], knot: Int) -> Bool {
  opaque

  next.size == sides.size and every i, side in sides {
    if side.to < knot {
      next[i] < sides.size and sides[next[i]].from == side.to and every j, other in sides {
        if other.to < knot and next[j] == next[i] { j == i }
      }
    }
  }
}

spec fn lead_on(sides: [Side], next: [Size]) -> Bool {
  next.size == sides.size and every i, side in sides {
    next[i] < sides.size and sides[next[i]].from == side.to and every j in 0..sides.size {
      if next[j] == next[i] { j == i }
    }
  }
}

// No walk has stopped partway.
spec fn has_whole_rings(next: [Size], ring_of: [Size?]) -> Bool {
  next.size == ring_of.size and every side, after in next {
    after < next.size and (ring_of[after] is none or ring_of[side] is not none)
  }
}

spec fn are_distinct(exits: [Size]) -> Bool {
  every j in 0..exits.size {
    every i in 0..j { exits[i] != exits[j] }
  }
}

// Of the first `count` sides, just those that start at the knot, each once.
spec fn are_exits(sides: [Side], exits: [Size], knot: Int, count: Int) -> Bool {
  require 0 <= count <= sides.size

  are_distinct(exits)
    and (every exit in exits { exit < count and sides[exit].from == knot })
    and every i in 0..count {
      if sides[i].from == knot { exits.has(i) }
    }
}

proof fn exits_in_any_order(sides: [Side], exits: [Size], around: [Size], knot: Int) {
  require are_exits(sides, exits, knot, sides.size), is_permutation(around, exits)
  claim are_exits(sides, around, knot, sides.size)
}

spec fn is_turned(exits: [Size], before: [Size], after: [Size], count: Int) -> Bool {
  require 0 <= count <= exits.size

  after.size == before.size
    and (every i in 0..count {
      0 <= partner(exits[i]) < after.size
        and after[partner(exits[i])] == exits[if i == 0 { exits.size - 1 } else { i - 1 }]
    })
    and every side in 0..after.size {
      after[side] == before[side] or any exit in exits { partner(exit) == side }
    }
}

proof fn leads_on_at_one_more(
  sides: [Side],
  exits: [Size],
  before: [Size],
  after: [Size],
  knot: Int,
) {
  require face_each_other(sides), are_exits(sides, exits, knot, sides.size)
  require lead_on_before(sides, before, knot), is_turned(exits, before, after, exits.size)
  claim lead_on_before(sides, after, knot + 1)
}
