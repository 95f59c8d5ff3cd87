import test_tabs { becomes_true, open_blank_tab, open_tab, wait }
import ./doodler {
  color_at, drag, draw_square, has_ink_near, lines_at, messages, move_to, open_blank_sheet,
  start_drag, store_doodle, stored,
}
import ./selector { fill, selected }
import ./rules/doodle { Doodle }
import ./rules/sketches { line }

with test_tabs

test "the doodle and its colors are still there after a reload" {
  tab = open_blank_sheet()
  draw_square(tab, 100, 100, 300)
  tab.click("Fill")
  drag(tab, [(200, 200)])
  tab.reload()
  expect color_at(tab, 200, 200) == "#ffd83d" and has_ink_near(tab, 300, 100)
}

test "two tabs share one doodle, and neither undoes the other's work" {
  first = open_blank_sheet()
  drag(first, [(100, 100), (500, 100)])
  second = open_tab("/")
  start_drag(first, [(100, 300), (500, 300)])
  drag(second, [(100, 200), (500, 200)])
  wait(200ms)
  expect first.is_disabled("Undo")
  first.pointer_up()
  wait(200ms)
  expect lines_at(first, [100, 200, 300]) == [true, true, true]
  expect lines_at(second, [100, 200, 300]) == [true, true, true]
}

test "a dot doesn't overwrite a line that this tab hasn't heard of" {
  tab = open_blank_sheet()
  store_doodle(tab, Doodle { strokes: [line([(100, 100), (500, 100)])] }, is_heard: false)
  drag(tab, [(300, 200)])
  tab.reload()
  expect lines_at(tab, [100, 200]) == [true, true]
}

test "a line that's waiting for its turn is stored if the page is left" {
  (first, second) = (open_blank_sheet(), open_tab("/"))
  drag(first, [(100, 100), (500, 100)])
  drag(second, [(100, 200), (500, 200)])
  expect stored(second).strokes.size == 1
  second.reload()
  expect lines_at(second, [100, 200]) == [true, true]
}

const overtaken = "Another tab had just changed the doodle, so your change wasn't taken."

// Every way to change the doodle, when a square is selected.
table Attempt | buttons: List<Text>                  | key: Str | path: List<(Int, Int)> {
  draw        | ["Draw"]                             | ""       | [(100, 550), (500, 550)]
  fill        | ["Fill"]                             | ""       | [(200, 200)]
  erase       | ["Erase"]                            | ""       | [(200, 100)]
  swap        | ["Swap", "Doze"]                     | ""       | [(200, 100)]
  move        | []                                   | ""       | [(200, 200), (250, 250)]
  nudge       | []                                   | "right"  | []
  flip        | ["Flip"]                             | ""       | []
  duplicate   | ["Copy"]                             | ""       | []
  delete      | ["Delete"]                           | ""       | []
  restyle     | ["Bold"]                             | ""       | []
  undo        | ["Undo"]                             | ""       | []
  redo        | ["Redo"]                             | ""       | []
  new_sheet   | ["New sheet", "Replace it"]          | ""       | []
  example     | ["Examples", "Rocket", "Replace it"] | ""       | []
}

test "no change overwrites what this tab hasn't shown: a line is added, and the rest are refused" {
  set_time_limit(120s)
  attempt = each(Attempt.all)
  tab = open_blank_sheet()
  draw_square(tab, 100, 100, 200)
  drag(tab, [(30, 30)])
  tab.click("Undo")
  tab.press("v")
  drag(tab, [(200, 100)])
  wait(200ms)

  other = Doodle { strokes: stored(tab).strokes + [line([(100, 450), (500, 450)])] }
  store_doodle(tab, other, is_heard: false)
  for button in attempt.buttons { tab.click(button) }
  if not attempt.key.is_empty() { tab.press(attempt.key) }
  if not attempt.path.is_empty() { drag(tab, attempt.path) }
  wait(200ms)
  is_line = attempt == :draw
  expect lines_at(tab, [450, 550]) == [true, is_line] and has_ink_near(tab, 200, 100)
  expect tab.is_visible(overtaken) == not is_line

  // Undo takes back only this tab's line.
  tab.press("ctrl+z")
  expect stored(tab) == other and tab.is_disabled("Undo")
}

test "an eraser's sweep is dropped if another tab changes the doodle under it" {
  first = open_blank_sheet()
  for y in [100, 200] { drag(first, [(100, y), (500, y)]) }
  second = open_tab("/")
  first.click("Erase")
  start_drag(first, [(300, 200)])
  second.click("Erase")
  drag(second, [(300, 100)])
  wait(200ms)
  first.pointer_up()
  expect lines_at(first, [100, 200]) == [false, true] and first.is_visible(overtaken)
}

test "a saved doodle that's damaged doesn't stop the page" {
  tab = open_blank_tab()
  tab.store(:local, "doodle", `{"strokes":[{"pen":"doze","color":"ink","nib":"fine","points":[]}]}`)
  tab.visit("/")
  drag(tab, [(100, 20), (500, 20)])
  expect lines_at(tab, [20]) == [true]
}

test "a sweep of Swap is dropped if another tab changes the doodle under it" {
  first = open_blank_sheet()
  drag(first, [(100, 200), (500, 200)])
  second = open_tab("/")
  for button in ["Swap", "Doze"] { first.click(button) }
  start_drag(first, [(300, 150), (300, 250)])
  drag(second, [(300, 300)])
  expect becomes_true(1s, () => has_ink_near(first, 300, 300))
  first.pointer_up()
  wait(200ms)
  expect stored(first).strokes.map(stroke => stroke.pen) == [:shiver, :shiver]
  expect stored(first).strokes[1] == line([(300, 300)]) and messages(first) == [overtaken]
}

test "a loop outlasts another tab's change, and takes what that tab drew" {
  first = open_blank_sheet()
  drag(first, [(100, 200), (500, 200)])
  second = open_tab("/")
  first.click("Select")
  start_drag(first, [(50, 150), (550, 150), (550, 350)])
  drag(second, [(300, 300)])
  expect becomes_true(1s, () => has_ink_near(first, 300, 300))
  move_to(first, 50, 350)
  first.pointer_up()
  expect selected(first) == "2 lines selected" and messages(first).is_empty()
}
