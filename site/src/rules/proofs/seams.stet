// Why no touch goes without a pin.
part of seams

// The squared distance to a center line, as it's measured.
pub spec fn away(segment: Segment, point: Point) -> Int {
  opaque

  if is_modest(point) { squared_distance(point, segment.closest_to(point)) } else { 0 }
}

pub spec fn touch(a: Thread, b: Thread) -> Bool {
  reach = a.segment.radius + b.segment.radius + bleed
  not a.is_stitch
    and not b.is_stitch
    and a.segment.comes_within(b.segment, reach)
    and b.segment.comes_within(a.segment, reach)
}

// Whether the threads from `b` to `c` are of one stroke, and none is farther from the point than
// `b`.
pub spec fn leads_closer(threads: [Thread], b: Int, c: Int, point: Point) -> Bool {
  opaque

  0 <= b < threads.size and 0 <= c < threads.size and every i in min(b, c)..=max(b, c) {
    is_on_stroke(threads[i], threads[b].stroke)
      and away(threads[i].segment, point) <= away(threads[b].segment, point)
  }
}

pub spec fn is_pinned(pins: [Pin], web: Web, knot: Size, c: Int) -> Bool {
  0 <= c < web.threads.size
    and (web.threads[c].knots.has(knot)
      or any pin in pins { goes_to(pin, web, knot, web.threads[c]) })
}

pub spec fn is_pinned_near(pins: [Pin], web: Web, knot: Size, b: Int) -> Bool {
  knot < web.knots.size and any c in 0..web.threads.size {
    leads_closer(web.threads, b, c, web.knots[knot]) and is_pinned(pins, web, knot, c)
  }
}

pub spec fn goes_to(pin: Pin, web: Web, knot: Size, thread: Thread) -> Bool {
  opaque

  pin.knot == knot
    and knot < web.knots.size
    and pin.length >= 0
    and pin.length * pin.length <= away(thread.segment, web.knots[knot])
    and any i, to in thread.knots { pin.to == to and pin.from == thread.knots[max(i - 1, 0)] }
}

spec fn faces(web: Web, faced: [Set<Size>], a: Int, b: Int) -> Bool {
  require 0 <= a < web.threads.size

  end_faces(web, faced, web.threads[a].first(), b)
    and end_faces(web, faced, web.threads[a].last(), b)
}

spec fn end_faces(web: Web, faced: [Set<Size>], knot: Size, b: Int) -> Bool {
  knot < faced.size
    and knot < web.knots.size
    and any c in faced[knot] { leads_closer(web.threads, b, c, web.knots[knot]) }
}
