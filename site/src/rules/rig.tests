import random
import ./sketches { Sketch, at, ink_touches, line }
import ./tracings { are_connected, tracing }
import ./web { weave }

fn leashes_along(rig: Rig, stroke: Int) -> List<Int> {
  rig.web.lines[stroke].map(knot => rig.leash(knot))
}

test "a leash is a third of the bare paper to the nearest unconnected line" {
  rig = Rig(weave([line([(10, 50), (40, 50)]), line([(10, 65), (40, 65)]), line([(300, 300)])]))

  // The centers are 15 pixels apart, and the ink takes 6 of them.
  expect leashes_along(rig, 0).all(leash => leash == 30)
  expect leashes_along(rig, 1).all(leash => leash == 30)
  expect leashes_along(rig, 2) == [80]
}

test "a line that's connected, even by way of another, is no limit" {
  rails = [line([(10, 50), (40, 50)]), line([(10, 65), (40, 65)]), line([(20, 40), (20, 75)])]
  expect leashes_along(Rig(weave(rails)), 0).all(leash => leash == 80)
}

test "only the part of a line that's near a neighbor is held back" {
  leashes = leashes_along(Rig(weave([line([(100, 50), (400, 50)]), line([(88, 50)])])), 0)
  expect leashes.first() == 20 and leashes.last() == 80
}

test "a wish is granted in full, or as far as the leash goes" {
  rig = Rig(weave([line([(50, 50)])]))
  expect rig.pose([at(3, -4)]) == [at(53, 46)]
  expect rig.pose([at(300, 0)]) == [Point { x: 579, y: 500 }]
}

test "wishes that would open a seam calm its piece, and no other" {
  rig = Rig(weave([line([(10, 50), (40, 50)]), line([(10, 56), (40, 56)]), line([(300, 300)])]))
  pose = rig.pose(rig.web.knots.map(home => if home.y == 500 { at(0, -4) } else { at(0, 4) }))
  for knot, home in rig.web.knots {
    stray = pose[knot].distance(home)
    expect if home == at(300, 300) { stray == 40 } else { 0 < stray < 4 }
  }
}

// Each knot pulls hard in a direction of its own, which is worse than any pen does. The pins calm
// most of that, so it's tried without them too.
fn wild_pose(rig: Rig, seed: u8, is_pinned: Bool) -> List<List<Point>> {
  var dice = random.new(seed), wishes = List<Point>()
  for _ in rig.web.knots { wishes.push(at(dice.below(41) - 20, dice.below(41) - 20)) }
  pose = if is_pinned { rig.pose(wishes) } else { rig.leashed(wishes) }
  tracing(rig.web, pose)
}

test "whatever the pens wish, strokes that touched still touch" (
  sketch: Sketch,
  seed: u8,
  is_pinned: Bool,
) {
  strokes = sketch.strokes()
  moved = wild_pose(Rig(weave(strokes)), seed, is_pinned)
  for a, first in strokes {
    for b, second in strokes[..a] {
      if ink_touches(first.points, first.nib, second.points, second.nib) {
        // Finding the closest points rounds to tenths of a pixel, and so does cutting a stroke up.
        expect ink_touches(moved[a], first.nib, moved[b], second.nib, slack: 2.2)
      }
    }
  }
}

test "whatever the pens wish, unconnected strokes never meet" (
  sketch: Sketch,
  seed: u8,
  is_pinned: Bool,
) {
  strokes = sketch.strokes()
  rig = Rig(weave(strokes))
  moved = wild_pose(rig, seed, is_pinned)
  for a, first in strokes {
    for b, second in strokes[..a] {
      if not are_connected(rig.web, a, b) {
        expect not ink_touches(moved[a], first.nib, moved[b], second.nib)
      }
    }
  }
}

// This is why calming a piece comes to an end.
test "every pin holds at rest" (sketch: Sketch) {
  rig = Rig(weave(sketch.strokes()))
  expect rig.pins.all(pin => pin.holds(rig.web.knots))
}
