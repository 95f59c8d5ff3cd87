// Drags, copies and deletes selected lines on the page, and watches their colors.
import test_tabs { open_tab, wait }
import ./doodler {
  drag, draw_square, has_ink_near, ink, move_to, open_blank_sheet, rows_of, start_drag, stored,
}
import ./selector {
  colors, fill, loop_around, open_to_select, open_with_a_face, open_with_two_lines, selected,
  turn_to,
}
import ./rules/doodle { Stroke }
import ./rules/sketches { at, line, square }

with test_tabs

test "an eye is dragged across a face with its color, in one step that's stored" {
  tab = open_with_a_face()
  before = stored(tab)
  loop_around(tab, 130, 150, 230, 250)
  start_drag(tab, [(180, 200), (250, 230), (320, 200)])
  expect colors(tab, [(320, 185), (180, 185)]) == ["White", "Lime"] and stored(tab) == before
  held = rows_of(tab, ink, 320, 170)
  wait(100ms)
  expect held.has(170) and rows_of(tab, ink, 320, 170) == held

  tab.pointer_up()
  expect stored(tab).strokes[2].points == [at(320, 200)]
  expect colors(tab, [(320, 185), (180, 185)]) == ["White", "Lime"]
  if each(false, true) {
    tab.reload()
    expect colors(tab, [(320, 185), (180, 185)]) == ["White", "Lime"]
      and has_ink_near(tab, 320, 200)
  } else {
    tab.click("Undo")
    expect stored(tab) == before and selected(tab) == "nothing"
  }
}

test "a face is dragged under an eye, given a color and a pen, and deleted" {
  tab = open_with_a_face()
  eye = stored(tab).strokes[1..].list()
  drag(tab, [(250, 100)])
  start_drag(tab, [(250, 100), (280, 100)])
  probes = [(180, 185), (412, 250), (112, 250)]
  expect colors(tab, probes) == ["White", "Lime", "bare"]
  tab.pointer_up()
  expect colors(tab, probes) == ["White", "Lime", "bare"] and stored(tab).strokes[1..] == eye

  for button in ["Blue", "Doze"] { tab.click(button) }
  expect stored(tab).strokes == [Stroke { ..square(130, 100, 300), pen: :doze, color: :blue }] + eye
  expect colors(tab, probes) == ["White", "Lime", "bare"] and selected(tab) == "1 line selected"
  expect not rows_of(tab, "#3b74e8", 250, 100).is_empty()

  way = each("Delete", "delete", "backspace")
  if way == "Delete" { tab.click(way) } else { tab.press(way) }
  expect stored(tab).strokes == eye and colors(tab, probes) == ["White", "bare", "bare"]
  expect selected(tab) == "nothing" and ["Flip", "Copy", "Delete"].all(it => tab.is_disabled(it))
  for _ in 0..2 { tab.click("Undo") }
  expect stored(tab).strokes[0] == Stroke { ..square(130, 100, 300), color: :blue }
}

test "a color comes back when the line that held it does" {
  tab = open_to_select([square(100, 100, 300), line([(200, 80), (200, 420)])])
  fill(tab, "Tomato", 150, 250)
  fill(tab, "Blue", 300, 250)
  before = stored(tab)
  drag(tab, [(200, 250)])
  probes = [(150, 250), (215, 250), (300, 250)]
  drag(tab, [(200, 250), (230, 250)])
  expect colors(tab, probes) == ["Tomato", "Tomato", "Blue"]
  drag(tab, [(230, 250), (480, 250)])
  expect colors(tab, probes) == ["Blue", "Blue", "Blue"]
  drag(tab, [(480, 250), (230, 250)])
  expect colors(tab, probes) == ["Tomato", "Tomato", "Blue"]
  drag(tab, [(230, 250), (200, 250)])
  expect stored(tab) == before
}

test "a drag stops at the edge, and Escape cancels a drag before it ends the selection" {
  tab = open_to_select([square(500, 100, 100)])
  drag(tab, [(550, 100)])
  drag(tab, [(510, 150), (610, 150)])
  expect stored(tab).strokes == [square(540, 100, 100)]
  start_drag(tab, [(600, 150), (300, 150)])
  expect has_ink_near(tab, 290, 100) and not has_ink_near(tab, 590, 100)
  tab.press("escape")
  tab.pointer_up()
  expect has_ink_near(tab, 590, 100) and stored(tab).strokes == [square(540, 100, 100)]
  expect selected(tab) == "1 line selected"
  tab.press("escape")
  expect selected(tab) == "nothing"

  // A loop may go off the sheet, to get around a line that's on its edge.
  loop_around(tab, 500, 50, 660, 250)
  expect selected(tab) == "1 line selected"
}

test "a drag is dropped if the selection ends under it" {
  tab = open_with_two_lines()
  drag(tab, [(300, 400)])
  start_drag(tab, [(300, 400), (300, 300)])
  match each("other tab", "d", "ctrl+z") {
    "other tab" => {
      other = open_tab("/")
      other.press("e")
      drag(other, [(300, 200)])
      wait(200ms)
    }
    key => tab.press(key)
  }

  move_to(tab, 300, 310)
  tab.pointer_up()
  expect stored(tab).strokes.last() == line([(100, 400), (500, 400)]) and selected(tab) == "nothing"
  expect has_ink_near(tab, 300, 400) and not has_ink_near(tab, 300, 305)
}

test "a copy is moved, flipped and turned, and leaves the first as it was" {
  triangle = line([(100, 100), (200, 100), (100, 200), (100, 100)])
  tab = open_to_select([triangle])
  fill(tab, "Orange", 130, 130)
  before = stored(tab)
  drag(tab, [(150, 100)])
  tab.click("Copy")
  drag(tab, [(150, 150), (430, 130)])
  expect stored(tab).strokes[1].points[0] == at(400, 100)
  tab.click("Flip")
  expect stored(tab).strokes[1].points[0] == at(500, 100)
  expect colors(tab, [(480, 130), (415, 160)]) == ["Orange", "bare"]
  expect turn_to(tab, 600, 150) == ["90°"]
  expect stored(tab).strokes == [triangle, line([(500, 200), (500, 100), (400, 200), (500, 200)])]
  expect colors(tab, [(115, 115), (135, 135), (160, 115)]) == ["Orange", "Orange", "Orange"]
  for _ in 0..4 { tab.click("Undo") }
  expect stored(tab) == before
}

test "a shape that's deleted leaves no mark on what it was put over" {
  tab = open_to_select([square(100, 100, 200), square(400, 100, 180)])
  fill(tab, "Tomato", 200, 200)
  fill(tab, "Blue", 500, 200)
  drag(tab, [(500, 100)])
  if each(false, true) { tab.click("Copy") }
  drag(tab, [(500, 200), (200, 200)])
  expect colors(tab, [(200, 200)]) == ["Blue"]
  tab.click("Delete")
  expect colors(tab, [(200, 200)]) == ["Tomato"]
}

test "a copy that's past the limit on ink is refused, and the lines stay selected" {
  set_time_limit(120s)
  dots = List.filled_by(50, i => line([(100 + 7 * i % 19, 100 + 11 * i % 17)], nib: :bold))
  tab = open_to_select(dots)
  before = stored(tab)
  loop_around(tab, 50, 50, 200, 200)
  tab.click("Copy")
  expect tab.is_visible("There's too much ink here to make that change. Erase some to make room.")
  expect stored(tab) == before and tab.is_disabled("Undo") and selected(tab) == "50 lines selected"
}

test "a copy of a divided square keeps both colors where its original is" {
  tab = open_blank_sheet()
  draw_square(tab, 100, 100, 300)
  drag(tab, [(200, 80), (200, 440)])
  fill(tab, "Tomato", 150, 250)
  fill(tab, "Blue", 300, 250)
  drag(tab, [(300, 100)])
  tab.click("Copy")

  // The selection's rim would hide the paper between the two outlines.
  tab.press("escape")
  expect colors(tab, [(110, 250), (160, 250)]) == ["Tomato", "Tomato"]
  expect colors(tab, [(300, 250), (410, 250), (160, 410)]) == ["Blue", "Blue", "Blue"]
}

type Removal = erase | delete | drag_away

test "a tie between two halves goes the same way, however the line between them is removed" {
  set_time_limit(120s)
  (left, right, winner) =
    each(("Blue", "Tomato", "Tomato"), ("Tomato", "Blue", "Tomato"), ("Blue", "No color", "Blue"))
  tab = open_blank_sheet()
  draw_square(tab, 100, 100, 300)
  drag(tab, [(250, 80), (250, 420)])
  fill(tab, left, 175, 250)
  fill(tab, right, 325, 250)
  removal = each(Removal.all)
  if removal == :erase { tab.click("Erase") }
  drag(tab, [(250, 250)])
  if removal == :delete { tab.click("Delete") }
  if removal == :drag_away { drag(tab, [(250, 250), (500, 250)]) }
  expect colors(tab, [(175, 250), (250, 250), (325, 250)]) == [winner, winner, winner]
}
