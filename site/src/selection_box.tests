import test_tabs { BrowserTab, css, open_blank_tab }
import ./doodler { drag, on_screen, open_blank_sheet, store_doodle, stored }
import ./selector {
  colors, fill, handle, loop_around, open_to_select, open_with_a_face, pull, selected, turn_to,
}
import ./rules/bounds { Bounds }
import ./rules/doodle { Doodle }
import ./rules/sketches { at, square }

with test_tabs

test "a cup is resized with its lid on, and put back exactly" {
  tab = open_blank_sheet()
  drag(tab, [(280, 280), (280, 360), (360, 360), (360, 280)])
  drag(tab, [(260, 273), (380, 273)])
  fill(tab, "Sky", 320, 320)
  before = stored(tab)
  loop_around(tab, 200, 200, 440, 440)
  expect pull(tab, 60, 44) == ["200%"] and tab.count(css(".measure")) == 0
  [cup, lid] = stored(tab).strokes else panic("there are just two lines")
  expect Bounds.around(cup.points)?.width() == 1600 and cup.nib == :medium
  expect cup.points.first()?.y == lid.points[0].y and cup.points.last()?.y == lid.points[0].y
  expect colors(tab, [(255, 260), (220, 260)]) == ["Sky", "bare"]
  expect pull(tab, -200, -200) == ["25%"]
  expect pull(tab, 45, 33) == ["100%"] and stored(tab) == before
}

test "a turn that won't fit is refused with a message, and adds no step" {
  tab = open_to_select([square(540, 100, 100)])
  drag(tab, [(590, 100)])
  (x, y) = handle(tab, ".turner")
  drag(tab, [(x, y)])
  expect x == 590 and turn_to(tab, 630, 110) == ["45°"]
  expect tab.is_visible("That won't fit on the sheet. Move the lines in, or make them smaller.")
  expect stored(tab).strokes == [square(540, 100, 100)] and tab.is_disabled("Undo")
  expect turn_to(tab, 500, 150) == ["-90°"] and stored(tab).strokes[0].points[0] == at(540, 200)
}

fn slide(tab: BrowserTab, places: [(Int, Int)]) {
  for i, (x, y) in places {
    (across, down) = (on_screen(tab, x), on_screen(tab, y))
    if i == 0 {
      tab.finger_down(css("#sheet"), across, down)
    } else {
      tab.finger_move(css("#sheet"), across, down)
    }
  }

  tab.finger_up()
}

test "a finger on a phone selects, moves, resizes and turns" {
  tab = open_blank_tab()
  tab.add_touch_screen()
  tab.resize(360, 740)
  store_doodle(tab, Doodle { strokes: [square(200, 200, 200)] })
  tab.visit("/")
  tab.tap("Select")
  slide(tab, [(300, 202), (306, 206)])
  expect selected(tab) == "1 line selected"
  slide(tab, [(300, 300), (320, 320)])
  expect stored(tab).strokes == [square(220, 220, 200)]

  // A finger seldom lands right on a handle.
  slide(tab, [(456, 456), (406, 406)])
  expect stored(tab).strokes == [square(270, 270, 100)]
  slide(tab, [(320, 200), (500, 320)])
  expect stored(tab).strokes[0].points[0] == at(370, 270)
}

test "sizes, angles and flips on the way leave no mark" {
  tab = open_with_a_face()
  before = stored(tab)
  loop_around(tab, 130, 150, 230, 250)
  drag(tab, [(180, 200), (390, 300)])
  expect turn_to(tab, 490, 200) == ["45°"]
  tab.click("Flip")
  expect pull(tab, 60, 60) == ["300%"]
  expect turn_to(tab, 490, 200) == ["0°"]
  tab.click("Flip")
  expect pull(tab, -60, -60) == ["100%"]
  drag(tab, [(390, 300), (181, 200)])
  tab.press("left")
  expect stored(tab) == before
}
