import ./sketches { at }

test "the crop is a square around the middle of the doodle" {
  // The margin is 29.5 pixels: 8 of leash, 6.5 of ink, 13 of edge, and 2 to spare.
  expect crop([at(100, 300), at(400, 340)])
    == Bounds { left: 705, top: 1405, right: 4295, bottom: 4995 }
  expect crop([at(100, 100)]) == Bounds { left: 200, top: 200, right: 1800, bottom: 1800 }
}
