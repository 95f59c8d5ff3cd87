// A stitch holds a touch at one point. Pins hold the rest of it, however long it is. They add no
// knots and no ink, so they don't change what's connected or enclosed.
import ./bounds { each_alone }
import ./contacts { are_touching, bleed, near_pairs }
import ./exact { Fraction, between, squared_distance }
import ./point { Point }
import ./segment { Segment, is_modest }
import ./vector { Vector }
import ./weaving { is_on_stroke }
import ./web { Thread, Web }

part proofs/seams

// How much longer a pin may get. The rest of a pixel is left for rounding, and for the ink between
// one pin and the next.
pub const give = 7

// Holds a knot to the place on a thread that's `part / whole` of the way from one of its knots to
// another.
pub data Pin { knot: Size, from: Size, to: Size, part: Int, whole: Int, length: Int }
  where 0 <= part <= whole and whole > 0

pub fn Pin.foot(self, places: [Point]) -> Point { places[@from].toward(places[@to], @part, @whole) }

pub fn Pin.holds(self, places: [Point]) -> Bool {
  claim result == @is_kept_in(places)

  places[@knot].distance_squared(@foot(places)) <= (@length + give) * (@length + give)
}

pub spec fn Pin.is_kept_in(self, places: [Point]) -> Bool {
  opaque

  @knot < places.size and @from < places.size and @to < places.size and any foot: Point {
    between(places[@from], places[@to], Fraction { part: @part, whole: @whole }).rounds_to(foot)
      and squared_distance(places[@knot], foot) <= (@length + give) * (@length + give)
  }
}

pub spec fn all_hold(pins: [Pin], places: [Point]) -> Bool {
  every pin in pins { pin.is_kept_in(places) }
}

// Wherever a thread touches another, both of its ends are pinned to that one, or to one that's
// nearer in the same touch.
pub spec fn are_pins_of(pins: [Pin], web: Web) -> Bool {
  opaque

  every a in 0..web.threads.size {
    every b in 0..web.threads.size {
      if a != b and touch(web.threads[a], web.threads[b]) {
        is_pinned_near(pins, web, web.threads[a].first(), b)
          and is_pinned_near(pins, web, web.threads[a].last(), b)
      }
    }
  }
}

pub fn find_pins(web: Web) -> List<Pin> {
  claim are_pins_of(result, web)

  faced = faced_threads(web)
  var pins = pins_across(web, faced)

  // The knots within a thread are held to its ends. A tangle has far too many to pin each one to
  // every line that it touches.
  for thread in web.threads {
    if thread.is_stitch { continue }
    for i in 1..thread.knots.size - 1 {
      pins.push(pin_between(web, thread.knots[i], thread.segment, thread.first(), thread.last()))
    }
  }

  pins
}

fn pins_across(web: Web, faced: [Set<Size>]) -> List<Pin> {
  claim every knot, threads in faced {
    every i in threads { is_pinned(result, web, knot, i) }
  }

  var pins = List<Pin>()
  for knot, threads in faced {
    for i in threads {
      if not web.threads[i].knots.has(knot) { pins.push(pin_across(web, knot, web.threads[i])) }
    }
  }

  pins
}

// For each end of a thread, the nearest thread of each line that its own thread touches. Pins to
// the others would run aslant, and stop the seam from bending.
fn faced_threads(web: Web) -> List<Set<Size>> {
  claim result.size == web.knots.size
  claim every a in 0..web.threads.size {
    every b in 0..web.threads.size {
      if a != b and touch(web.threads[a], web.threads[b]) { faces(web, result, a, b) }
    }
  }

  threads = web.threads
  pairs = near_pairs(threads.map(thread => thread.segment), each_alone(threads.size))
  var faced = List.filled(web.knots.size, Set<Size>())
  for i, (a, b) in pairs {
    invariant faced.size == web.knots.size and every (c, d) in pairs[..i] {
      if touch(threads[c], threads[d]) { faces(web, faced, c, d) and faces(web, faced, d, c) }
    }

    if not need_pins(threads[a], threads[b]) { continue }
    face(web, a, b, edit faced)
    face(web, b, a, edit faced)
  }

  faced
}

fn face(web: Web, a: Size, b: Size, edit faced: List<Set<Size>>) {
  proved require a < web.threads.size and b < web.threads.size and not web.threads[b].is_stitch
  claim faced.size == (old faced).size and faces(web, faced, a, b)
  claim every knot, threads in old faced {
    every i in threads { faced[knot].has(i) }
  }

  (own, other) = (web.threads[a], web.threads[b].segment)
  for knot in [own.first(), own.last()] {
    nearest = nearest_along(web.threads, b, web.knots[knot])
    faced[knot].add(nearest)

    // Where a seam ends in a turn, the nearest thread is around the bend, and won't hold it.
    if nearest != b
        and is_beside(own.segment, other)
        and turns(other, web.threads[nearest].segment) {
      faced[knot].add(b)
    }
  }
}

// Whether some of a segment is straight across from the other, and not off one of its ends.
fn is_beside(segment: Segment, other: Segment) -> Bool {
  step = other.step()
  (from, to) = (segment.from.dot(step), segment.to.dot(step))
  min(from, to) < other.to.dot(step) and other.from.dot(step) < max(from, to)
}

// By more than about 20 degrees.
fn turns(before: Segment, after: Segment) -> Bool {
  Vector.of(before.step()).direction().dot(Vector.of(after.step()).direction()) < 0.94
}

fn need_pins(a: Thread, b: Thread) -> Bool {
  claim if touch(a, b) { result }
  claim if result { not a.is_stitch and not b.is_stitch }

  not a.is_stitch and not b.is_stitch and are_touching(a.segment, b.segment)
}

// If the point is off one end of a thread, this follows the stroke that way for as long as that
// leads closer.
fn nearest_along(threads: [Thread], start: Size, point: Point) -> Size {
  proved require start < threads.size and not threads[start].is_stitch
  claim leads_closer(threads, start, result, point)

  Thread { segment, stroke, .. } = threads[start]
  way = if point.minus(segment.to).dot(segment.step()) >= 0 {
    1
  } else if point.minus(segment.from).dot(segment.step()) <= 0 {
    -1
  } else {
    return start
  }

  var nearest = start, least = away_from(segment, point)
  while threads.get(nearest + way) is some(next) and not next.is_stitch and next.stroke == stroke {
    distance = away_from(next.segment, point)
    if distance >= least { break }
    nearest += way
    least = distance
  }

  nearest
}

// The squared distance to the center line.
fn away_from(segment: Segment, point: Point) -> Int {
  claim result == away(segment, point)

  point.distance_squared(segment.closest_to(point))
}

// Pins a knot to the step of the thread that's across from it.
fn pin_across(web: Web, knot: Size, thread: Thread) -> Pin {
  claim goes_to(result, web, knot, thread)

  step = thread.segment.step()
  behind = thread.knots.count(other => web.knots[other].dot(step) < web.knots[knot].dot(step))
  i = min(behind, thread.knots.size - 1)
  pin_between(web, knot, thread.segment, thread.knots[max(i - 1, 0)], thread.knots[i])
}

fn pin_between(web: Web, knot: Size, segment: Segment, from: Size, to: Size) -> Pin {
  (point, start, end) = (web.knots[knot], web.knots[from], web.knots[to])
  whole = max(start.distance_squared(end), 1)
  part = point.minus(start).dot(end.minus(start)).clamp(0, whole)
  Pin { knot, from, to, part, whole, length: point.distance(segment.closest_to(point)) }
}
