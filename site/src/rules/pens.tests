test "a loop is only as long as its pens need" {
  expect frame_count([]) == 1
  expect frame_count([:shiver, :shiver]) == 3
  expect frame_count([:ripple]) == 8
  expect frame_count([:shiver, :hiccup]) == 12
  expect frame_count([:shiver, :ripple]) == 24
  expect frame_count([:hiccup, :ripple]) == 24
  expect frame_count([:doze]) == 24
}

test "every pen is back on its first beat when the loop starts over" (pens: List<Pen>) {
  for pen in pens { expect pen.beat(frame_count(pens)) == 0 }
}
