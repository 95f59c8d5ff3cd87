import json
import test_tabs { BrowserTab, becomes_true, css, open_blank_tab, open_tab, wait }
import ./doodler { color_at, drag, has_ink_near, rows_of, start_drag }
import ./rules/doodle { Doodle, Stroke }
import ./rules/sketches { line }

with test_tabs

const mark = "#1f5fe0"

// The page with Select in hand.
fn open_with(strokes: [Stroke]) -> BrowserTab {
  tab = open_blank_tab()
  tab.store(:local, "doodle", json.encode(Doodle { strokes }))
  tab.visit("/")
  tab.press("v")
  tab
}

fn loop_around(tab: BrowserTab, left: Int, top: Int, right: Int, bottom: Int) {
  drag(tab, [(left, top), (right, top), (right, bottom), (left, bottom)])
}

fn selected(tab: BrowserTab) -> Text {
  if tab.count(css(".selection")) == 0 { "nothing" } else { tab.name_of(css(".selection")) }
}

fn stored(tab: BrowserTab) -> Text { tab.stored(:local, "doodle") else panic("nothing was saved") }

fn saved_strip(tab: BrowserTab) -> List<u8> {
  count = tab.downloads().size
  for button in ["Save", "Save strip"] { tab.click(button) }
  expect becomes_true(5s, () => tab.downloads().size > count)
  tab.click("Close")
  tab.downloads()[count].body
}

// The colors down the middle of the first frame's thumbnail, where a line at y = 300 is.
fn thumbnail(tab: BrowserTab) -> List<Text> {
  wait(200ms)
  canvas = css("[aria-label='Frame 1'] canvas")
  side = tab.bounding_box(canvas).width
  List.filled_by(12, i => {
    color = tab.color_at(canvas, side / 2.0, side * F64(47 + i) / 112.0)
    "{color.r} {color.b} {color.a}"
  })
}

test "selecting marks a line on the sheet alone, and changes nothing" {
  set_time_limit(120s)
  tab = open_with([line([(100, 300), (500, 300)])])
  (doodle, strip, frame) = (stored(tab), saved_strip(tab), thumbnail(tab))
  loop_around(tab, 80, 250, 300, 350)
  expect selected(tab) == "nothing" and rows_of(tab, mark, 400, 300).is_empty()
  drag(tab, [(300, 300)])
  expect selected(tab) == "1 line selected"
  expect has_ink_near(tab, 400, 300) and not rows_of(tab, mark, 400, 300).is_empty()
  expect stored(tab) == doodle and saved_strip(tab) == strip and tab.is_disabled("Undo")

  // The frames are painted afresh for another energy.
  for energy in ["Wild", "Lively"] { tab.click(energy) }
  expect thumbnail(tab) == frame and selected(tab) == "1 line selected"

  drag(open_tab("/"), [(300, 500)])
  wait(200ms)
  expect has_ink_near(tab, 300, 500) and selected(tab) == "nothing"
}

fn open_with_two_lines() -> BrowserTab {
  open_with([line([(100, 200), (500, 200)]), line([(100, 400), (500, 400)])])
}

test "a loop shows as it's drawn, and Escape drops it and keeps the selection" {
  tab = open_with_two_lines()
  loop_around(tab, 50, 150, 550, 450)
  start_drag(tab, [(20, 600), (600, 600)])
  expect color_at(tab, 300, 600) != "bare"
  tab.press("escape")
  tab.pointer_up()
  expect color_at(tab, 300, 600) == "bare" and selected(tab) == "2 lines selected"
}

test "a tap in the box selects afresh" {
  tab = open_with_two_lines()
  loop_around(tab, 50, 150, 550, 450)
  drag(tab, [(300, 405), (301, 406)])
  expect selected(tab) == "1 line selected" and rows_of(tab, mark, 300, 200).is_empty()
  drag(tab, [(300, 300)])
  expect selected(tab) == "nothing"
}

test "Escape, another tool, Undo or Redo ends the selection" {
  tab = open_with_two_lines()
  for key in ["escape", "e", "ctrl+z", "ctrl+shift+z"] {
    drag(tab, [(300, 200)])
    tab.press("v")
    expect selected(tab) == "1 line selected"
    tab.press(key)
    tab.press("v")
    expect selected(tab) == "nothing"
  }

  drag(tab, [(300, 200)])
  tab.click("Bold")
  expect selected(tab) == "nothing"
}
