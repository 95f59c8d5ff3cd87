import test_tabs
import ./doodler { color_at, drag, draw_square, has_ink_near, lines_at, open_blank_sheet }

with test_tabs

test "undo and redo go a step at a time, and a new line ends the redoing" {
  tab = open_blank_sheet()
  for y in [100, 200] { drag(tab, [(100, y), (500, y)]) }
  tab.click("Undo")
  expect lines_at(tab, [100, 200]) == [true, false]
  tab.press("ctrl+z")
  expect lines_at(tab, [100, 200]) == [false, false]
  tab.press("ctrl+shift+z")
  expect lines_at(tab, [100, 200]) == [true, false] and tab.is_enabled("Redo")
  drag(tab, [(100, 300), (500, 300)])
  expect tab.is_disabled("Redo")
}

test "pouring the same color twice is one step" {
  tab = open_blank_sheet()
  draw_square(tab, 100, 100, 300)
  tab.press("f")
  for _ in 0..2 { drag(tab, [(200, 200)]) }
  expect color_at(tab, 200, 200) == "#ffd83d"
  tab.click("Undo")
  expect color_at(tab, 200, 200) == "bare" and has_ink_near(tab, 300, 100)
}

test "a new sheet can be undone" {
  tab = open_blank_sheet()
  drag(tab, [(100, 100), (500, 100)])
  tab.click("New sheet")
  tab.click("Replace it")
  expect lines_at(tab, [100]) == [false] and tab.is_disabled("New sheet")
  tab.click("Undo")
  expect lines_at(tab, [100]) == [true]
}
