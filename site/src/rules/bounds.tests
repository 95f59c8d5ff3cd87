test "each overlap between groups is listed once, and each overlap is counted once" (
  shapes: List<(u8, u8, u8, Bool)>,
) {
  boxes = shapes.map(((x, y, size, _)) => {
    Bounds { left: x, top: y, right: Int(x) + size, bottom: Int(y) + size }
  })

  groups: List<Size> = shapes.map(shape => if shape.3 { 1 } else { 0 })

  var expected = List<(Int, Int)>()
  for a in 0..boxes.size {
    for b in a + 1..boxes.size {
      if groups[a] != groups[b] and boxes[a].overlaps(boxes[b]) { expected.push((a, b)) }
    }
  }

  found = overlapping_pairs(boxes, groups).map(((a, b)) => (min(a, b), max(a, b)))
  expect found.sorted() == expected

  count = overlapping_pairs(boxes, each_alone(boxes.size)).size
  expect not overlap_more_than(boxes, count)
  expect count == 0 or overlap_more_than(boxes, count - 1)
}
