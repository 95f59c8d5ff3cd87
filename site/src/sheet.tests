import test_tabs { BrowserTab, css, open_blank_tab, open_tab, wait }
import ./doodler {
  color_at, drag, has_ink_near, ink, move_to, on_screen, open_blank_sheet, rows_of, start_drag,
  stored,
}
import ./rules/areas
import ./rules/examples { Example }
import ./rules/picture { Picture }
import ./rules/point { Point, pixel }
import ./rules/sketches { at, distance_between }

with test_tabs

test "a line holds still under the pen, and then wiggles near where it was drawn" {
  tab = open_blank_sheet()
  start_drag(tab, [(100, 200), (500, 200)])
  wet = rows_of(tab, ink, 300, 200)
  wait(100ms)
  expect wet.has(200) and rows_of(tab, ink, 300, 200) == wet

  tab.pointer_up()
  var tracings = Set<List<Int>>()
  for _ in 0..6 {
    tracings.add(rows_of(tab, ink, 300, 200) + rows_of(tab, ink, 400, 200))
    wait(100ms)
  }

  expect tracings.size == 3 and not tracings.has([])
  expect not has_ink_near(tab, 300, 225)
}

test "a tap leaves a dot, and moving without pressing leaves nothing" {
  tab = open_blank_sheet()
  drag(tab, [(100, 200)])
  move_to(tab, 300, 200)
  expect has_ink_near(tab, 100, 200) and not has_ink_near(tab, 200, 200)
}

test "the other mouse button doesn't draw" {
  tab = open_blank_sheet()
  expect tab.is_visible("Draw something here")
  tab.right_click(css("#sheet"))
  expect tab.is_visible("Draw something here")
  tab.click(css("#sheet"))
  expect not tab.is_visible("Draw something here")
}

test "ink bleeds across a hair's gap" {
  tab = open_blank_sheet()
  tab.click("Fine")
  drag(tab, [(100, 200), (500, 200)])
  drag(tab, [(300, 204)])

  // The line and the dot are 3 pixels thick each, and there's a pixel between them. The canvas
  // rounds a color where edges overlap, so this looks for a solid column of any color.
  var longest = 0
  for x in 295..=305 {
    var run = 0
    for y in 194..=210 {
      run = if color_at(tab, x, y).starts_with("#") { run + 1 } else { 0 }
      longest = max(longest, run)
    }
  }

  expect longest >= 6
}

test "a line that runs off the sheet stops at its edge" {
  tab = open_blank_sheet()
  drag(tab, [(500, 200), (700, 200)])
  expect has_ink_near(tab, 630, 200)
}

fn open_touch_sheet() -> BrowserTab {
  tab = open_blank_tab()
  tab.add_touch_screen()
  tab.visit("/")
  tab.click("New sheet")
  tab
}

test "a second finger doesn't draw, and an interrupted touch leaves nothing" {
  tab = open_touch_sheet()
  canvas = css("#sheet")
  tab.finger_down(canvas, on_screen(tab, 20), on_screen(tab, 20))
  tab.finger_down(canvas, on_screen(tab, 20), on_screen(tab, 620), finger: 2)
  tab.finger_move(canvas, on_screen(tab, 100), on_screen(tab, 620), finger: 2)
  tab.finger_up(finger: 2)
  tab.finger_move(canvas, on_screen(tab, 100), on_screen(tab, 20))
  expect has_ink_near(tab, 60, 20) and not has_ink_near(tab, 60, 620)
  tab.cancel_touch()
  expect not has_ink_near(tab, 60, 20)
}

// It winds back and forth down the sheet, from (50, 50) to (578, 530). Each slide is eight moves,
// so a part ends in the last row, at about (188, 530).
fn draw_long_line(tab: BrowserTab) {
  scale = on_screen(tab, 1)
  tab.finger_down(css("#sheet"), 50.0 * scale, 50.0 * scale)
  for slide in 1..84 {
    (row, column) = (slide / 12, slide % 12)
    x = 50 + 48 * (if row % 2 == 0 { column } else { 11 - column })
    tab.finger_move(css("#sheet"), F64(x) * scale, F64(50 + 80 * row) * scale)
  }

  tab.finger_up()
}

test "a very long line is taken in parts, with no break in it" {
  set_time_limit(120s)
  tab = open_touch_sheet()
  draw_long_line(tab)
  for x in 170..=210 by 8 { expect has_ink_near(tab, x, 530) }
  expect has_ink_near(tab, 400, 530)
  tab.click("Undo")
  expect has_ink_near(tab, 120, 530) and not has_ink_near(tab, 400, 530)
}

test "a long line leaves the hand's path only at its two real ends" {
  set_time_limit(120s)
  tab = open_touch_sheet()

  // The line could reach a dot from its start, from where it's split, and from its end.
  for dot in [(38, 50), (196, 540), (590, 530)] { drag(tab, [dot]) }
  draw_long_line(tab)
  strokes = stored(tab).strokes
  path = List.filled_by(14, i => at(if (i + 1) % 4 < 2 { 50 } else { 578 }, 50 + i / 2 * 80))
  strays = strokes[3..]
    .flat_map(part => part.points)
    .filter(point => distance_between([point], path) > F64(3 * pixel))
  expect strays == [strokes[0].points[0], strokes[2].points[0]]
}

// Whether there's no ink within a pixel of a place, when the knots are at `frame`.
fn is_clear(picture: Picture, frame: [Point], place: Point) -> Bool {
  picture.cartoon.rig.web.threads.all(thread => {
    distance_between([place], thread.knots.map(knot => frame[knot]))
      > F64(thread.segment.radius + 10)
  })
}

test "the colors are painted where the frame has them, and not where they were drawn" {
  set_time_limit(120s)
  tab = open_tab("/")
  tab.click("Wild")
  tab.click("Frame 9")
  picture = Picture(Example.cat.doodle())
  (web, frame) = (picture.cartoon.rig.web, picture.cartoon.frame(8, :wild))

  // The places beside the lines that have changed color by moving.
  var tried = 0
  for knot in 0..web.knots.size by 3 {
    x = web.knots[knot].x / pixel
    for y in [web.knots[knot].y / pixel - 1, web.knots[knot].y / pixel + 2] {
      color = areas.color_at(picture.patches, frame, at(x, y))
      if color == picture.color_at(at(x, y)) or not is_clear(picture, frame, at(x, y)) { continue }
      expect color_at(tab, x, y) == if color is some(paint) { "{paint.css}" } else { "bare" }
      tried += 1
    }
  }

  expect tried >= 20
}

// A menu or another window that opens during a drag takes the pointerup for itself.
fn lose_pointer(tab: BrowserTab) { tab.fire_event(css("#sheet"), "lostpointercapture") }

test "a line is kept if the button is let go where the page can't hear it" {
  tab = open_blank_sheet()
  start_drag(tab, [(100, 200), (500, 200)])
  lose_pointer(tab)
  move_to(tab, 100, 400)
  expect not has_ink_near(tab, 300, 300)
  tab.reload()
  expect has_ink_near(tab, 300, 200)
}

test "with any tool, losing the pointer does just what letting go does" {
  set_time_limit(120s)
  tool = each(tools.Tool.all)
  results = [false, true].map(is_lost => {
    tab = open_tab("/", browser: "{is_lost}")
    tab.click("Hiccup")
    tab.click(tool.label)
    start_drag(tab, [(310, 260), (310, 100)])
    if tool == :select {
      for y in [100, 260] { move_to(tab, 630, y) }
    }

    if is_lost { lose_pointer(tab) } else { tab.pointer_up() }
    move_to(tab, 310, 600)
    if tool == :select { return tab.attribute(css(".selection"), "aria-label") }
    tab.stored(:local, "doodle")
  })

  expect results[0] is not none and results[1] == results[0]
}
