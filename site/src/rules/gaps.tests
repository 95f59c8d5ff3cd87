// Measures how far touching ink comes apart. It looks at every place along the lines, and not just
// at the knots, and its sums are its own.
import ./point { Point, pixel }
import ./vector { Vector }
import ./web { Thread, Web }

// The most that the paper in any touch is wider than it was drawn, in any of the frames, in pixels.
pub fn widening(web: Web, frames: [List<Point>]) -> F64 {
  threads = web.threads.filter(thread => not thread.is_stitch)
  var most = 0.0
  for thread in threads {
    for touch in touches_of(web, thread, threads) {
      for frame in frames {
        place = touch.speck.at(frame)
        var distance = 1e9
        for other in threads[touch.from..touch.to] {
          distance = min(distance, distance_to(place, other, frame))
        }

        most = max(most, distance - touch.allowed)
      }
    }
  }

  most
}

// A place on the way from one knot to the next.
data Speck { from: Size, to: Size, along: F64 }

fn Speck.at(self, places: [Point]) -> Vector {
  Vector.of(places[@from]) * (1.0 - @along) + Vector.of(places[@to]) * @along
}

// A speck touches the threads `from..to`. They can be `allowed` apart with no more paper showing.
data Touch { speck: Speck, from: Int, to: Int, allowed: F64 }

// A line may pass a speck several times, and may be its own. Each pass is measured by itself.
fn touches_of(web: Web, thread: Thread, threads: [Thread]) -> List<Touch> {
  var touches = List<Touch>()
  (specks, nearby) = (specks_on(web, thread), thread.segment.bounds().grown(16 * pixel))
  for i, other in threads {
    if not other.segment.bounds().overlaps(nearby) { continue }
    (from, to) = (farther_along(threads, i, -1), farther_along(threads, i, 1) + 1)
    ink = F64(thread.segment.radius + other.segment.radius) / F64(pixel)
    for speck in specks {
      home = speck.at(web.knots)
      distance = distance_to(home, other, web.knots)
      if distance <= ink + 2.0
          and threads[from..to].all(next => distance_to(home, next, web.knots) >= distance) {
        touches.push(Touch { speck, from, to, allowed: max(distance, ink) })
      }
    }
  }

  touches
}

// The thread that's 3 pixels on, or at the stroke's end. Over less than that, a bump that's only
// rounding would look like a touch of its own.
fn farther_along(threads: [Thread], start: Int, way: Int) -> Int {
  var i = start, length = 0
  while length < 3 * pixel and threads.get(i + way)?.stroke == threads[start].stroke {
    i += way
    length += threads[i].segment.from.distance(threads[i].segment.to)
  }

  i
}

// There's one at each knot, and at least one to a pixel.
fn specks_on(web: Web, thread: Thread) -> List<Speck> {
  var specks = List<Speck>()
  for i, to in thread.knots {
    from = thread.knots[max(i - 1, 0)]
    count = web.knots[from].distance(web.knots[to]) / pixel + 1
    for part in 1..=count {
      specks.push(Speck { from, to, along: F64(part) / F64(count) })
    }
  }

  specks
}

fn distance_to(place: Vector, thread: Thread, places: [Point]) -> F64 {
  var least = 1e9
  for i, knot in thread.knots {
    start = Vector.of(places[thread.knots[max(i - 1, 0)]])
    (step, offset) = (Vector.of(places[knot]) - start, place - start)
    along = (offset.x * step.x + offset.y * step.y) / max(step.x * step.x + step.y * step.y, 1e-9)
    least = min(least, (offset - step * along.clamp(0.0, 1.0)).length())
  }

  least
}
