import test_tabs { open_tab, wait }
import ./doodler { color_at, drag, has_ink_near, rows_of, start_drag, stored }
import ./selector {
  loop_around, mark, open_to_select, open_with_two_lines, saved_strip, selected, thumbnail,
}
import ./rules/sketches { line }

with test_tabs

test "selecting marks a line on the sheet alone, and changes nothing" {
  set_time_limit(120s)
  tab = open_to_select([line([(100, 300), (500, 300)])])
  (doodle, strip, frame) = (stored(tab), saved_strip(tab), thumbnail(tab))
  loop_around(tab, 80, 250, 300, 350)
  expect selected(tab) == "nothing" and rows_of(tab, mark, 400, 300).is_empty()
  drag(tab, [(300, 300)])
  expect selected(tab) == "1 line selected"
  expect has_ink_near(tab, 400, 300) and not rows_of(tab, mark, 400, 300).is_empty()
  expect stored(tab) == doodle and saved_strip(tab) == strip and tab.is_disabled("Undo")

  // The frames are painted afresh for another energy.
  for energy in ["Wild", "Lively"] { tab.click(energy) }
  expect thumbnail(tab) == frame and selected(tab) == "1 line selected"

  drag(open_tab("/"), [(300, 500)])
  wait(200ms)
  expect has_ink_near(tab, 300, 500) and selected(tab) == "nothing"
}

test "a loop shows as it's drawn, and Escape drops it and keeps the selection" {
  tab = open_with_two_lines()
  loop_around(tab, 50, 150, 550, 450)
  start_drag(tab, [(20, 600), (600, 600)])
  expect color_at(tab, 300, 600) != "bare"
  tab.press("escape")
  tab.pointer_up()
  expect color_at(tab, 300, 600) == "bare" and selected(tab) == "2 lines selected"
}

test "a tap in the box selects afresh" {
  tab = open_with_two_lines()
  loop_around(tab, 50, 150, 550, 450)
  drag(tab, [(300, 405), (301, 406)])
  expect selected(tab) == "1 line selected" and rows_of(tab, mark, 300, 200).is_empty()
  drag(tab, [(300, 300)])
  expect selected(tab) == "nothing"
}

test "Escape, another tool, Undo or Redo ends the selection" {
  tab = open_with_two_lines()
  for key in ["escape", "e", "ctrl+z", "ctrl+shift+z"] {
    drag(tab, [(300, 200)])
    tab.press("v")
    expect selected(tab) == "1 line selected"
    tab.press(key)
    tab.press("v")
    expect selected(tab) == "nothing"
  }
}
