// Upright boxes, and a quick way to find the ones that overlap.
import ./point { Point }

// Its edges are part of it.
pub data Bounds { left: Int, top: Int, right: Int, bottom: Int }

pub fn Bounds.between(a: Point, b: Point) -> Bounds {
  Bounds { left: min(a.x, b.x), top: min(a.y, b.y), right: max(a.x, b.x), bottom: max(a.y, b.y) }
}

pub fn Bounds.around(points: [Point]) -> Bounds? {
  claim every point in points { result is some(bounds) and bounds.has(point) }

  first = try points.first()
  var found = Bounds.between(first, first)
  for point in points { found = found.joined(Bounds.between(point, point)) }
  found
}

pub fn Bounds.width(self) -> Int { @right - @left }
pub fn Bounds.height(self) -> Int { @bottom - @top }

pub fn Bounds.has(self, point: Point) -> Bool {
  @left <= point.x <= @right and @top <= point.y <= @bottom
}

pub fn Bounds.holds(self, other: Bounds) -> Bool {
  @left <= other.left and other.right <= @right and @top <= other.top and other.bottom <= @bottom
}

pub fn Bounds.nearest_to(self, point: Point) -> Point {
  Point { x: point.x.clamp(@left, @right), y: point.y.clamp(@top, @bottom) }
}

pub fn Bounds.overlaps(self, other: Bounds) -> Bool {
  @left <= other.right and other.left <= @right and @top <= other.bottom and other.top <= @bottom
}

// How far apart two boxes are, across or down, whichever is more.
pub spec fn Bounds.separation(self, other: Bounds) -> Int {
  max(max(other.left - @right, @left - other.right), max(other.top - @bottom, @top - other.bottom))
}

pub fn Bounds.grown(self, margin: Int) -> Bounds {
  Bounds {
    left: @left - margin,
    top: @top - margin,
    right: @right + margin,
    bottom: @bottom + margin,
  }
}

pub fn Bounds.joined(self, other: Bounds) -> Bounds {
  Bounds {
    left: min(@left, other.left),
    top: min(@top, other.top),
    right: max(@right, other.right),
    bottom: max(@bottom, other.bottom),
  }
}

// The positions of the boxes, from the one that begins farthest left. In this order, the boxes that
// overlap one come soon after it, so a search can stop at the first that begins past its right.
pub fn left_to_right(boxes: [Bounds]) -> List<Size> {
  claim result.size == boxes.size and every i in result { i < boxes.size }
  claim every i in 0..boxes.size { result.has(i) }
  claim every j in 0..result.size {
    every i in 0..j { boxes[result[i]].left <= boxes[result[j]].left }
  }

  var order = List<Size>()
  for i in 0..boxes.size { order.push(i) }
  order.sort_by(i => boxes[i].left)
  order
}

// Every two boxes that overlap and aren't in the same group, with the lower group's first.
pub fn overlapping_pairs(boxes: [Bounds], groups: [Size]) -> List<(Size, Size)> {
  require groups.size == boxes.size
  claim every (a, b) in result { a < boxes.size and b < boxes.size and groups[a] < groups[b] }
  claim every a in 0..boxes.size {
    every b in 0..boxes.size {
      if groups[a] < groups[b] and boxes[a].overlaps(boxes[b]) { result.has((a, b)) }
    }
  }

  order = left_to_right(boxes)
  var pairs = List<(Size, Size)>()
  for i, a in order {
    invariant every done in 0..i {
      every j in done + 1..order.size { is_covered(boxes, groups, pairs, order[done], order[j]) }
    }

    for j in i + 1..order.size {
      b = order[j]
      if boxes[b].left > boxes[a].right { break }
      if groups[a] == groups[b] or not boxes[a].overlaps(boxes[b]) { continue }
      pairs.push(if groups[a] < groups[b] { (a, b) } else { (b, a) })
    }
  }

  pairs
}

// The groups to give `overlapping_pairs`, so that it leaves no pair out.
pub fn each_alone(count: Size) -> List<Size> { List.filled_by(count, i => i) }

// Whether more than `most` pairs of boxes overlap. It stops counting there, and keeps no list, so
// it's safe to ask of boxes that would swamp `overlapping_pairs`.
pub fn overlap_more_than(boxes: [Bounds], most: Int) -> Bool {
  order = left_to_right(boxes)
  var count = 0
  for i, a in order {
    for b in order[i + 1..] {
      if boxes[b].left > boxes[a].right { break }
      if boxes[a].overlaps(boxes[b]) { count += 1 }
    }

    if count > most { return true }
  }

  false
}

spec fn is_covered(
  boxes: [Bounds],
  groups: [Size],
  pairs: [(Size, Size)],
  a: Size,
  b: Size,
) -> Bool {
  if groups[a] != groups[b] and boxes[a].overlaps(boxes[b]) {
    if groups[a] < groups[b] { pairs.has((a, b)) } else { pairs.has((b, a)) }
  }
}
