import test_tabs { wait }
import ./doodler {
  color_at, count_leaps, drag, draw_square, has_ink_near, ink, lines_at, lit, messages, move_to,
  open_blank_sheet, rows_of, start_drag, stored,
}
import ./selector { colors, selected }
import ./rules/sketches { at }

with test_tabs

const lemon = "#ffd83d"
const sky = "#8fd8f5"

test "a fill colors one area, and meets its outline in every frame" {
  tab = open_blank_sheet()
  draw_square(tab, 100, 100, 300)
  draw_square(tab, 200, 200, 100)
  tab.click("Fill")
  drag(tab, [(150, 150)])
  expect color_at(tab, 350, 350) == lemon
  expect color_at(tab, 250, 250) == "bare" and color_at(tab, 50, 50) == "bare"

  for _ in 0..3 {
    edge = rows_of(tab, ink, 250, 100)
    expect color_at(tab, 250, edge[0] - 2) == "bare"
    expect color_at(tab, 250, edge[edge.size - 1] + 2) == lemon
    wait(100ms)
  }
}

test "a fill that would leak, or that lands on a line, is refused with a reason" {
  tab = open_blank_sheet()
  drag(tab, [(100, 100), (400, 100), (400, 400), (100, 400), (100, 160)])
  tab.click("Fill")
  drag(tab, [(250, 250)])
  expect tab.is_visible("The color would leak out there. Close the shape first.")
  expect color_at(tab, 250, 250) == "bare"
  drag(tab, [(250, 100)])
  expect tab.is_visible("That's a line. Tap inside a shape to color it.")
}

test "a shape that's drawn a little short of closed can still be filled" {
  tab = open_blank_sheet()
  drag(tab, [(100, 100), (400, 100), (400, 400), (100, 400), (100, 112)])
  tab.click("Fill")
  drag(tab, [(250, 250)])
  expect color_at(tab, 250, 250) == lemon
}

test "filling has a color of its own, and picking a pen goes back to drawing" {
  tab = open_blank_sheet()
  draw_square(tab, 100, 100, 300)
  tab.click("Fill")
  tab.click("Sky")
  drag(tab, [(150, 150)])
  tab.click("Ripple")
  drag(tab, [(50, 250), (450, 250)])
  expect has_ink_near(tab, 250, 250)
  expect color_at(tab, 250, 150) == sky and color_at(tab, 250, 350) == sky
}

test "the eraser takes the lines that it sweeps over, and a tap wipes a color" {
  tab = open_blank_sheet()
  draw_square(tab, 100, 100, 100)
  for y in [300, 400, 500] { drag(tab, [(100, y), (500, y)]) }
  tab.click("Fill")
  drag(tab, [(150, 150)])

  tab.click("Erase")
  drag(tab, [(200, 270), (200, 430)])
  expect [300, 400, 500].map(y => has_ink_near(tab, 400, y)) == [false, false, true]
  expect color_at(tab, 150, 150) == lemon
  drag(tab, [(150, 150)])
  expect color_at(tab, 150, 150) == "bare" and has_ink_near(tab, 150, 100)
}

test "a line fades under the eraser, and comes back if the sweep is dropped" {
  tab = open_blank_sheet()
  for y in [200, 300] { drag(tab, [(100, y), (500, y)]) }
  tab.click("Erase")
  start_drag(tab, [(200, 170), (200, 230)])
  expect not has_ink_near(tab, 400, 200) and has_ink_near(tab, 400, 300)
  tab.press("escape")
  tab.pointer_up()
  expect has_ink_near(tab, 400, 200)
}

test "a line that's swapped to the hiccup starts to leap" {
  tab = open_blank_sheet()
  drag(tab, [(100, 200), (500, 200)])
  tab.click("Swap")
  tab.click("Hiccup")
  drag(tab, [(300, 200)])
  expect 1 <= count_leaps(tab, 300, 200) <= 2
}

test "a line outlasts a change of tool, and a loop doesn't" {
  tab = open_blank_sheet()
  start_drag(tab, [(100, 100), (300, 100)])
  tab.press("e")
  move_to(tab, 500, 100)
  tab.pointer_up()
  drawn = stored(tab)
  [stroke] = drawn.strokes else panic("there's just one line")
  expect stroke.points.first() == at(100, 100) and stroke.points.last() == at(500, 100)
  expect lit(tab) == ["Erase", "Shiver", "Medium"]

  tab.click("Select")
  start_drag(tab, [(50, 50), (550, 50), (550, 150)])
  tab.press("d")
  move_to(tab, 50, 150)
  tab.pointer_up()
  expect selected(tab) == "nothing" and stored(tab) == drawn
}

test "a fill goes where the press began" {
  tab = open_blank_sheet()
  for left in [100, 300] { draw_square(tab, left, 100, 100) }
  for button in ["Fill", "Lime"] { tab.click(button) }
  drag(tab, [(150, 150), (350, 150)])
  expect colors(tab, [(150, 150), (350, 150)]) == ["Lime", "bare"] and messages(tab).is_empty()
}

test "Escape or Undo drops just the line that's in hand" {
  tab = open_blank_sheet()
  drag(tab, [(100, 100), (500, 100)])
  start_drag(tab, [(100, 200), (500, 200)])
  tab.press(each("escape", "ctrl+z"))
  tab.pointer_up()
  expect lines_at(tab, [100, 200]) == [true, false]
}
