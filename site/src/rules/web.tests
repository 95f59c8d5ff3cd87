import ./sketches { Sketch, at, ink_touches, line }
import ./tracings { are_connected }

fn shared_knots(web: Web, a: Int, b: Int) -> List<Point> {
  web.lines[a].filter(knot => web.lines[b].has(knot)).map(knot => web.knots[knot])
}

fn stitches(web: Web) -> List<(Point, Point)> {
  web.threads.filter(it => it.is_stitch).map(it => (web.knots[it.first()], web.knots[it.last()]))
}

test "lines that cross share a knot, and need no stitch" {
  web = weave([line([(10, 50), (90, 50)]), line([(33, 10), (33, 90)])])
  expect shared_knots(web, 0, 1) == [at(33, 50)]
  expect stitches(web).is_empty()
}

test "a line that stops on another's ink is stitched to its center" {
  web = weave([line([(10, 50), (90, 50)]), line([(33, 10), (33, 45)])])
  expect stitches(web) == [(at(33, 50), at(33, 45))]
  expect are_connected(web, 0, 1)
}

test "lines meet where they cross or touch, and nowhere else" {
  web = weave([line([(10, 50), (90, 50)]), line([(33, 10), (33, 90)]), line([(70, 10), (70, 45)])])
  expect web.meetings().size == 2
  expect web.meetings().all(knot => [at(33, 50), at(70, 50)].has(web.knots[knot]))
}

test "ink bleeds across two pixels, and not across three" {
  ground = line([(10, 50), (90, 50)])
  expect are_connected(weave([ground, line([(33, 42)])]), 0, 1)
  expect not are_connected(weave([ground, line([(33, 41)])]), 0, 1)
}

test "parallel lines get one stitch, and a plain line gets none" {
  expect stitches(weave([line([(10, 50), (90, 50)]), line([(10, 57), (90, 57)])])).size == 1
  expect stitches(weave([line([(10, 50), (90, 50), (90, 90)], nib: :bold)])).is_empty()
}

test "lines that are nearly parallel get one stitch too" {
  first = line([(100, 500), (540, 505)], nib: :fine)
  second = line([(110, 506), (530, 509)], nib: :fine)
  expect stitches(weave([first, second])).size == 1
  expect stitches(weave([second, first])).size == 1
}

type Dips = Int where 2 <= it <= 6

test "lines that touch in several places are stitched at each" (
  count: Dips,
  shift: u8,
  rise: u8,
  is_floor_first: Bool,
) {
  // The dips have up to 1.5 pixels of paper under them, and the humps between have at least 3.
  var points = List<Point>()
  for i in 0..count {
    x = 1000 + 400 * i + shift
    points.push(Point { x: x - 200, y: 1940 - rise % 40 })
    points.push(Point { x, y: 1970 - (shift + 7 * i) % 16 })
  }

  zigzag = Stroke { ..line([(0, 0)], nib: :fine), points }
  floor = line([(50, 200), (400, 200)], nib: :fine)
  web = weave(if is_floor_first { [floor, zigzag] } else { [zigzag, floor] })
  expect stitches(web).size == count
}

test "a line that a stitch crosses gets a knot there" {
  web = weave([
    line([(50, 50)], nib: :bold),
    line([(62, 50)], nib: :bold),
    line([(55, 10), (58, 90)]),
  ])
  expect web.threads.any(thread => thread.is_stitch and thread.knots.size > 2)
}

test "strokes whose ink touches share a knot or a stitch" (sketch: Sketch) {
  strokes = sketch.strokes()
  web = weave(strokes)
  for a, first in strokes {
    for b, second in strokes {
      if a == b or not ink_touches(first.points, first.nib, second.points, second.nib) { continue }
      is_stitched = web.threads.any(thread => {
        ends = [thread.first(), thread.last()]
        thread.is_stitch
          and ends.any(knot => web.lines[a].has(knot))
          and ends.any(knot => web.lines[b].has(knot))
      })

      expect is_stitched or not shared_knots(web, a, b).is_empty()
    }
  }
}

test "strokes are one piece only if a chain of near touches links them" (sketch: Sketch) {
  strokes = sketch.strokes()
  web = weave(strokes)
  var chains = UnionFind()
  for a, first in strokes {
    for b, second in strokes {
      // That's the bleed, and three tenths of a pixel for rounding.
      if ink_touches(first.points, first.nib, second.points, second.nib, slack: 23.0) {
        _ = chains.union(a, b)
      }
    }
  }

  for a in 0..strokes.size {
    for b in 0..a {
      if are_connected(web, a, b) { expect chains.find(a) == chains.find(b) }
    }
  }
}

test "threads run from end to end, and meet only at knots" (sketch: Sketch) {
  web = weave(sketch.strokes())
  var links = List<Segment>()
  for thread in web.threads {
    expect web.knots[thread.first()] == thread.segment.from
    expect web.knots[thread.last()] == thread.segment.to
    for i in 1..thread.knots.size {
      (from, to) = (web.knots[thread.knots[i - 1]], web.knots[thread.knots[i]])
      links.push(Segment { from, to, radius: 0 })
    }
  }

  for i, link in links {
    expect links[..i].all(other => link.crossing(other) is none)
    expect web.knots.count(knot => {
      link.bounds().has(knot) and link.step().cross(knot.minus(link.from)) == 0
    }) == 2
  }
}
