import ./sketches { at, square }

const figure = Figure(square(200, 200, 200).points)

fn pulled(x: Int, y: Int) -> Placement {
  dragged(figure, Placement {}, :corner(true, false), at(416, 184), at(416 + x, 184 + y))
}

test "a corner keeps up with the pointer, in steps of 5%, from 25% to the sheet's edge" {
  expect [(2, -2), (3, -3), (50, -50), (40, 40), (-300, 300), (900, -900)].map(
    ((x, y)) => Int(pulled(x, y).percent)
  ) == [100, 105, 150, 100, 25, 300]
}

test "a small shape grows no larger than 400%, and a dot has no size to change" {
  (small, dot) = (Figure(square(300, 300, 10).points), Figure([at(300, 300)]))
  sizes = [small, dot].map(
    it => dragged(it, Placement {}, :corner(true, true), at(324, 324), at(600, 600))
  )
  expect sizes.map(it => Int(it.percent)) == [400, 100]
}

test "the turner goes around the middle, in steps of 5 degrees" {
  start = Placement { degrees: 10, shift: at(20, 0) }
  expect [(324, 150), (330, 150), (500, 300), (200, 300)].map(
    ((x, y)) => Int(dragged(figure, start, :turner, at(320, 150), at(x, y)).degrees)
  ) == [10, 15, 100, -80]
}

type Edge = Int where 0 <= it <= 8

test "wherever the lines are, each handle is on the sheet, and a finger can take it or the lines" (
  one: (Edge, Edge),
  other: (Edge, Edge),
) {
  places = [0, 3, 20, 45, 320, 595, 620, 637, 640]
  lines = Bounds.between(at(places[one.0], places[one.1]), at(places[other.0], places[other.1]))
  (box, reach) = (box_around(lines), 40 * pixel)
  for handle in handles_of(box) {
    expect sheet.grown(-10 * pixel).has(handle.at)
      and grip_at(lines, handle.at, reach) == handle.grip
  }

  seen = Point {
    x: (max(box.left, margin) + min(box.right, sheet_size - margin)) / 2,
    y: (max(box.top, margin) + min(box.bottom, sheet_size - margin)) / 2,
  }

  expect grip_at(lines, seen, reach) == :inside
}
