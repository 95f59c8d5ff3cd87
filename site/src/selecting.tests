import random
import test_tabs { BrowserTab, becomes_true, css, open_blank_tab, open_tab, wait }
import ./doodler {
  color_at, drag, draw_square, has_ink_near, ink, lit, move_to, on_screen, open_blank_sheet,
  open_with, rows_of, start_drag, store_doodle, stored,
}
import ./rules/bounds { Bounds }
import ./rules/colors { Color }
import ./rules/doodle { Doodle, Stroke }
import ./rules/outlines { outline }
import ./rules/sketches { at, line, square }

with test_tabs

const mark = "#1f5fe0"

// The page with Select in hand.
fn open_to_select(strokes: [Stroke]) -> BrowserTab {
  tab = open_with(strokes)
  tab.press("v")
  tab
}

fn loop_around(tab: BrowserTab, left: Int, top: Int, right: Int, bottom: Int) {
  drag(tab, [(left, top), (right, top), (right, bottom), (left, bottom)])
}

fn selected(tab: BrowserTab) -> Text {
  if tab.count(css(".selection")) == 0 { "nothing" } else { tab.name_of(css(".selection")) }
}

fn saved_strip(tab: BrowserTab) -> List<u8> {
  count = tab.downloads().size
  for button in ["Save", "Save strip"] { tab.click(button) }
  expect becomes_true(5s, () => tab.downloads().size > count)
  tab.click("Close")
  tab.downloads()[count].body
}

// The colors down the middle of the first frame's thumbnail, where a line at y = 300 is.
fn thumbnail(tab: BrowserTab) -> List<Text> {
  wait(200ms)
  canvas = css("[aria-label='Frame 1'] canvas")
  side = tab.bounding_box(canvas).width
  List.filled_by(12, i => {
    color = tab.color_at(canvas, side / 2.0, side * F64(47 + i) / 112.0)
    "{color.r} {color.b} {color.a}"
  })
}

test "selecting marks a line on the sheet alone, and changes nothing" {
  set_time_limit(120s)
  tab = open_to_select([line([(100, 300), (500, 300)])])
  (doodle, strip, frame) = (stored(tab), saved_strip(tab), thumbnail(tab))
  loop_around(tab, 80, 250, 300, 350)
  expect selected(tab) == "nothing" and rows_of(tab, mark, 400, 300).is_empty()
  drag(tab, [(300, 300)])
  expect selected(tab) == "1 line selected"
  expect has_ink_near(tab, 400, 300) and not rows_of(tab, mark, 400, 300).is_empty()
  expect stored(tab) == doodle and saved_strip(tab) == strip and tab.is_disabled("Undo")

  // The frames are painted afresh for another energy.
  for energy in ["Wild", "Lively"] { tab.click(energy) }
  expect thumbnail(tab) == frame and selected(tab) == "1 line selected"

  drag(open_tab("/"), [(300, 500)])
  wait(200ms)
  expect has_ink_near(tab, 300, 500) and selected(tab) == "nothing"
}

fn open_with_two_lines() -> BrowserTab {
  open_to_select([line([(100, 200), (500, 200)]), line([(100, 400), (500, 400)])])
}

test "a loop shows as it's drawn, and Escape drops it and keeps the selection" {
  tab = open_with_two_lines()
  loop_around(tab, 50, 150, 550, 450)
  start_drag(tab, [(20, 600), (600, 600)])
  expect color_at(tab, 300, 600) != "bare"
  tab.press("escape")
  tab.pointer_up()
  expect color_at(tab, 300, 600) == "bare" and selected(tab) == "2 lines selected"
}

test "a tap in the box selects afresh" {
  tab = open_with_two_lines()
  loop_around(tab, 50, 150, 550, 450)
  drag(tab, [(300, 405), (301, 406)])
  expect selected(tab) == "1 line selected" and rows_of(tab, mark, 300, 200).is_empty()
  drag(tab, [(300, 300)])
  expect selected(tab) == "nothing"
}

test "Escape, another tool, Undo or Redo ends the selection" {
  tab = open_with_two_lines()
  for key in ["escape", "e", "ctrl+z", "ctrl+shift+z"] {
    drag(tab, [(300, 200)])
    tab.press("v")
    expect selected(tab) == "1 line selected"
    tab.press(key)
    tab.press("v")
    expect selected(tab) == "nothing"
  }
}

fn colors(tab: BrowserTab, places: [(Int, Int)]) -> List<Text> {
  places.map(((x, y)) => {
    css_color = color_at(tab, x, y)
    if Color.all.first_where(it => it.css == css_color) is some(color) {
      "{color.label}"
    } else {
      css_color
    }
  })
}

fn fill(tab: BrowserTab, color: Str, x: Int, y: Int) {
  for button in ["Fill", color] { tab.click(button) }
  drag(tab, [(x, y)])
  tab.click("Select")
}

fn open_with_a_face() -> BrowserTab {
  tab = open_to_select([
    square(100, 100, 300),
    outline(:shiver, "O 180 200 60 60"),
    line([(180, 200)]),
  ])
  fill(tab, "Lime", 300, 300)
  fill(tab, "White", 180, 185)
  tab
}

test "an eye is dragged across a face with its color, in one step that's stored" {
  tab = open_with_a_face()
  before = stored(tab)
  loop_around(tab, 130, 150, 230, 250)
  start_drag(tab, [(180, 200), (250, 230), (320, 200)])
  expect colors(tab, [(320, 185), (180, 185)]) == ["White", "Lime"] and stored(tab) == before
  held = rows_of(tab, ink, 320, 170)
  wait(100ms)
  expect held.has(170) and rows_of(tab, ink, 320, 170) == held

  tab.pointer_up()
  expect stored(tab).strokes[2].points == [at(320, 200)]
  expect colors(tab, [(320, 185), (180, 185)]) == ["White", "Lime"]
  if each(false, true) {
    tab.reload()
    expect colors(tab, [(320, 185), (180, 185)]) == ["White", "Lime"]
      and has_ink_near(tab, 320, 200)
  } else {
    tab.click("Undo")
    expect stored(tab) == before and selected(tab) == "nothing"
  }
}

test "a face is dragged under an eye, given a color and a pen, and deleted" {
  tab = open_with_a_face()
  eye = stored(tab).strokes[1..].list()
  drag(tab, [(250, 100)])
  start_drag(tab, [(250, 100), (280, 100)])
  probes = [(180, 185), (412, 250), (112, 250)]
  expect colors(tab, probes) == ["White", "Lime", "bare"]
  tab.pointer_up()
  expect colors(tab, probes) == ["White", "Lime", "bare"] and stored(tab).strokes[1..] == eye

  for button in ["Blue", "Doze"] { tab.click(button) }
  expect stored(tab).strokes == [Stroke { ..square(130, 100, 300), pen: :doze, color: :blue }] + eye
  expect colors(tab, probes) == ["White", "Lime", "bare"] and selected(tab) == "1 line selected"
  expect not rows_of(tab, "#3b74e8", 250, 100).is_empty()

  way = each("Delete", "delete", "backspace")
  if way == "Delete" { tab.click(way) } else { tab.press(way) }
  expect stored(tab).strokes == eye and colors(tab, probes) == ["White", "bare", "bare"]
  expect selected(tab) == "nothing" and ["Flip", "Copy", "Delete"].all(it => tab.is_disabled(it))
  for _ in 0..2 { tab.click("Undo") }
  expect stored(tab).strokes[0] == Stroke { ..square(130, 100, 300), color: :blue }
}

test "a color comes back when the line that held it does" {
  tab = open_to_select([square(100, 100, 300), line([(200, 80), (200, 420)])])
  fill(tab, "Tomato", 150, 250)
  fill(tab, "Blue", 300, 250)
  before = stored(tab)
  drag(tab, [(200, 250)])
  probes = [(150, 250), (215, 250), (300, 250)]
  drag(tab, [(200, 250), (230, 250)])
  expect colors(tab, probes) == ["Tomato", "Tomato", "Blue"]
  drag(tab, [(230, 250), (480, 250)])
  expect colors(tab, probes) == ["Blue", "Blue", "Blue"]
  drag(tab, [(480, 250), (230, 250)])
  expect colors(tab, probes) == ["Tomato", "Tomato", "Blue"]
  drag(tab, [(230, 250), (200, 250)])
  expect stored(tab) == before
}

test "a nudge keeps the stripe on the cat's cup, and the rocket's red nose" {
  (example, outline_at, places, wanted) = each(
    ("Cat nap", (172, 350), [(310, 403), (220, 470)], "White Sky"),
    ("Rocket", (320, 45), [(320, 115), (280, 340)], "Tomato White"),
  )

  tab = open_to_select([])
  for button in ["Examples", example] { tab.click(button) }
  before = stored(tab)
  drag(tab, [outline_at])
  tab.press("right")
  expect stored(tab) != before and colors(tab, places).join(" ") == wanted
}

test "each arrow moves the lines a pixel, as one step" {
  tab = open_to_select([line([(100, 100)])])
  drag(tab, [(100, 100)])
  for key in ["right", "right", "down", "down", "down", "left", "up"] { tab.press(key) }
  expect stored(tab).strokes == [line([(101, 102)])]
  tab.click("Undo")
  tab.press("up")
  expect stored(tab).strokes == [line([(101, 103)])]

  drag(tab, [(101, 103)])
  tab.key_down("right")
  for _ in 0..3 { tab.key_repeat("right") }
  expect stored(tab).strokes == [line([(105, 103)])]
}

// The line is two pixels from a corner, so some presses change nothing, or only do so at first.
test "each press of an arrow that changes anything is one step, whatever happens while it's held" {
  set_time_limit(120s)
  tab = open_to_select([line([(2, 2), (60, 2), (60, 60)])])
  var dice = random.new(each(0..3)), steps = List<Doodle>()
  for _ in 0..8 {
    key = ["left", "right", "up", "down"][dice.below(4)]
    var has_step = false
    for i in 0..1 + dice.below(6) {
      match dice.below(8) {
        0 => drag(tab, [(300, 300)])
        1 if selected(tab) != "nothing" => {
          steps.push(stored(tab))
          tab.click("Flip")
          has_step = false
        }
        else => if selected(tab) == "nothing" { loop_around(tab, 200, 200, -20, -20) }
      }

      before = stored(tab)
      if i == 0 { tab.key_down(key) } else { tab.key_repeat(key) }
      if stored(tab) == before or has_step { continue }
      steps.push(before)
      has_step = true
    }

    tab.key_up(key)
  }

  expect steps.size >= 4
  for _, before in reverse steps {
    tab.click("Undo")
    expect stored(tab) == before
  }

  expect tab.is_disabled("Undo")
}

test "a drag stops at the edge, and Escape cancels a drag before it ends the selection" {
  tab = open_to_select([square(500, 100, 100)])
  drag(tab, [(550, 100)])
  drag(tab, [(510, 150), (610, 150)])
  expect stored(tab).strokes == [square(540, 100, 100)]
  start_drag(tab, [(600, 150), (300, 150)])
  expect has_ink_near(tab, 290, 100) and not has_ink_near(tab, 590, 100)
  tab.press("escape")
  tab.pointer_up()
  expect has_ink_near(tab, 590, 100) and stored(tab).strokes == [square(540, 100, 100)]
  expect selected(tab) == "1 line selected"
  tab.press("escape")
  expect selected(tab) == "nothing"

  // A loop may go off the sheet, to get around a line that's on its edge.
  loop_around(tab, 500, 50, 660, 250)
  expect selected(tab) == "1 line selected"
}

test "a drag is dropped if the selection ends under it" {
  tab = open_with_two_lines()
  drag(tab, [(300, 400)])
  start_drag(tab, [(300, 400), (300, 300)])
  match each("other tab", "d", "ctrl+z") {
    "other tab" => {
      other = open_tab("/")
      other.press("e")
      drag(other, [(300, 200)])
      wait(200ms)
    }
    key => tab.press(key)
  }

  move_to(tab, 300, 310)
  tab.pointer_up()
  expect stored(tab).strokes.last() == line([(100, 400), (500, 400)]) and selected(tab) == "nothing"
  expect has_ink_near(tab, 300, 400) and not has_ink_near(tab, 300, 305)
}

test "the arrows in a menu leave the selection alone" {
  tab = open_with_two_lines()
  before = stored(tab)
  drag(tab, [(300, 400)])
  tab.click("Examples")
  for key in ["down", "left", "escape"] { tab.press(key) }
  expect stored(tab) == before and selected(tab) == "1 line selected"
}

// Where one of the handles is shown, in the sheet's pixels.
fn handle(tab: BrowserTab, selector: Str) -> (Int, Int) {
  (paper, knob) = (tab.bounding_box(css("#sheet")), tab.bounding_box(css(selector)))
  (
    ((knob.x + knob.width / 2.0 - paper.x) * 640.0 / paper.width).round().to_int_clamped(0, 640),
    ((knob.y + knob.height / 2.0 - paper.y) * 640.0 / paper.width).round().to_int_clamped(0, 640),
  )
}

const low_right = ".handle:nth-child(5)"

// Pulls the low right corner, and returns the size that was shown.
fn pull(tab: BrowserTab, x: Int, y: Int) -> List<Text> {
  (from_x, from_y) = handle(tab, low_right)
  start_drag(tab, [(from_x, from_y), (from_x + x, from_y + y)])
  shown = tab.texts(css(".measure"))
  tab.pointer_up()
  shown
}

// Drags the turner to a place, and returns the angle that was shown.
fn turn_to(tab: BrowserTab, x: Int, y: Int) -> List<Text> {
  start_drag(tab, [handle(tab, ".turner"), (x, y)])
  shown = tab.texts(css(".measure"))
  tab.pointer_up()
  shown
}

test "a cup is resized with its lid on, and put back exactly" {
  tab = open_blank_sheet()
  drag(tab, [(280, 280), (280, 360), (360, 360), (360, 280)])
  drag(tab, [(260, 273), (380, 273)])
  fill(tab, "Sky", 320, 320)
  before = stored(tab)
  loop_around(tab, 200, 200, 440, 440)
  expect pull(tab, 60, 44) == ["200%"] and tab.count(css(".measure")) == 0
  [cup, lid] = stored(tab).strokes else panic("there are just two lines")
  expect Bounds.around(cup.points)?.width() == 1600 and cup.nib == :medium
  expect cup.points.first()?.y == lid.points[0].y and cup.points.last()?.y == lid.points[0].y
  expect colors(tab, [(255, 260), (220, 260)]) == ["Sky", "bare"]
  expect pull(tab, -200, -200) == ["25%"]
  expect pull(tab, 45, 33) == ["100%"] and stored(tab) == before
}

test "a turn that won't fit is refused with a message, and adds no step" {
  tab = open_to_select([square(540, 100, 100)])
  drag(tab, [(590, 100)])
  (x, y) = handle(tab, ".turner")
  drag(tab, [(x, y)])
  expect x == 590 and turn_to(tab, 630, 110) == ["45°"]
  expect tab.is_visible("That won't fit on the sheet. Move the lines in, or make them smaller.")
  expect stored(tab).strokes == [square(540, 100, 100)] and tab.is_disabled("Undo")
  expect turn_to(tab, 500, 150) == ["-90°"] and stored(tab).strokes[0].points[0] == at(540, 200)
}

fn slide(tab: BrowserTab, places: [(Int, Int)]) {
  for i, (x, y) in places {
    (across, down) = (on_screen(tab, x), on_screen(tab, y))
    if i == 0 {
      tab.finger_down(css("#sheet"), across, down)
    } else {
      tab.finger_move(css("#sheet"), across, down)
    }
  }

  tab.finger_up()
}

test "a finger on a phone selects, moves, resizes and turns" {
  tab = open_blank_tab()
  tab.add_touch_screen()
  tab.resize(360, 740)
  store_doodle(tab, Doodle { strokes: [square(200, 200, 200)] })
  tab.visit("/")
  tab.tap("Select")
  slide(tab, [(300, 202), (306, 206)])
  expect selected(tab) == "1 line selected"
  slide(tab, [(300, 300), (320, 320)])
  expect stored(tab).strokes == [square(220, 220, 200)]

  // A finger seldom lands right on a handle.
  slide(tab, [(456, 456), (406, 406)])
  expect stored(tab).strokes == [square(270, 270, 100)]
  slide(tab, [(320, 200), (500, 320)])
  expect stored(tab).strokes[0].points[0] == at(370, 270)
}

test "a copy is moved, flipped and turned, and leaves the first as it was" {
  triangle = line([(100, 100), (200, 100), (100, 200), (100, 100)])
  tab = open_to_select([triangle])
  fill(tab, "Orange", 130, 130)
  before = stored(tab)
  drag(tab, [(150, 100)])
  tab.click("Copy")
  drag(tab, [(150, 150), (430, 130)])
  expect stored(tab).strokes[1].points[0] == at(400, 100)
  tab.click("Flip")
  expect stored(tab).strokes[1].points[0] == at(500, 100)
  expect colors(tab, [(480, 130), (415, 160)]) == ["Orange", "bare"]
  expect turn_to(tab, 600, 150) == ["90°"]
  expect stored(tab).strokes == [triangle, line([(500, 200), (500, 100), (400, 200), (500, 200)])]
  expect colors(tab, [(115, 115), (135, 135), (160, 115)]) == ["Orange", "Orange", "Orange"]
  for _ in 0..4 { tab.click("Undo") }
  expect stored(tab) == before
}

test "a shape that's deleted leaves no mark on what it was put over" {
  tab = open_to_select([square(100, 100, 200), square(400, 100, 180)])
  fill(tab, "Tomato", 200, 200)
  fill(tab, "Blue", 500, 200)
  drag(tab, [(500, 100)])
  if each(false, true) { tab.click("Copy") }
  drag(tab, [(500, 200), (200, 200)])
  expect colors(tab, [(200, 200)]) == ["Blue"]
  tab.click("Delete")
  expect colors(tab, [(200, 200)]) == ["Tomato"]
}

test "a copy that's past the limit on ink is refused, and the lines stay selected" {
  set_time_limit(120s)
  dots = List.filled_by(50, i => line([(100 + 7 * i % 19, 100 + 11 * i % 17)], nib: :bold))
  tab = open_to_select(dots)
  before = stored(tab)
  loop_around(tab, 50, 50, 200, 200)
  tab.click("Copy")
  expect tab.is_visible("There's too much ink here to make that change. Erase some to make room.")
  expect stored(tab) == before and tab.is_disabled("Undo") and selected(tab) == "50 lines selected"
}

test "sizes, angles and flips on the way leave no mark" {
  tab = open_with_a_face()
  before = stored(tab)
  loop_around(tab, 130, 150, 230, 250)
  drag(tab, [(180, 200), (390, 300)])
  expect turn_to(tab, 490, 200) == ["45°"]
  tab.click("Flip")
  expect pull(tab, 60, 60) == ["300%"]
  expect turn_to(tab, 490, 200) == ["0°"]
  tab.click("Flip")
  expect pull(tab, -60, -60) == ["100%"]
  drag(tab, [(390, 300), (181, 200)])
  tab.press("left")
  expect stored(tab) == before
}

// How many whole pixels of ink a level line has across it. Its two edges may be faint.
fn thickness(tab: BrowserTab, x: Int, y: Int) -> Int { rows_of(tab, ink, x, y).size }

test "Bold goes to just the selected line, in one step that's stored" {
  other = line([(100, 400), (500, 400)])
  tab = open_to_select([line([(100, 300), (500, 300)]), other])
  before = stored(tab)
  drag(tab, [(300, 300)])
  tab.click("Bold")
  expect stored(tab).strokes == [line([(100, 300), (500, 300)], nib: :bold), other]
  expect selected(tab) == "1 line selected" and lit(tab) == ["Select", "Shiver", "Bold"]
  expect 11 <= thickness(tab, 300, 300) <= 13 and 4 <= thickness(tab, 300, 400) <= 6
  if each(false, true) {
    tab.reload()
    expect 11 <= thickness(tab, 300, 300) <= 13 and 4 <= thickness(tab, 300, 400) <= 6
  } else {
    tab.click("Undo")
    expect stored(tab) == before and 4 <= thickness(tab, 300, 300) <= 6
  }
}

test "a width shows in the frames and the sticker, as if the line had been drawn with it" {
  set_time_limit(120s)
  tab = open_to_select([line([(100, 300), (500, 300)], nib: :bold)])
  (frame, strip) = (thumbnail(tab), saved_strip(tab))
  drag(tab, [(300, 300)])
  tab.click("Fine")
  expect thumbnail(tab) != frame and saved_strip(tab) != strip

  // A new selection knows nothing of the width that the line had at first.
  tab.press("escape")
  drag(tab, [(300, 300)])
  tab.click("Bold")
  expect thumbnail(tab) == frame and saved_strip(tab) == strip
}

test "a width that's already lit goes to lines and dots, and pressing it again adds no step" {
  before = [line([(100, 200), (500, 200)], nib: :fine), line([(300, 300)], nib: :bold)]
  tab = open_to_select(before)
  loop_around(tab, 50, 150, 550, 350)
  expect lit(tab).has("Medium")
  for _ in 0..2 {
    tab.click("Medium")
    expect stored(tab).strokes == [line([(100, 200), (500, 200)]), line([(300, 300)])]
  }

  tab.click("Undo")
  expect stored(tab).strokes == before and tab.is_disabled("Undo")
}

test "the width that the lines all have adds no step, wherever they've been put" {
  tab = open_with_a_face()
  before = stored(tab)
  loop_around(tab, 130, 150, 230, 250)
  tab.click("Medium")
  expect stored(tab) == before
  if each(false, true) { tab.click("Copy") } else { drag(tab, [(180, 200), (390, 300)]) }
  tab.click("Medium")
  expect selected(tab) == "2 lines selected"
  tab.click("Undo")
  expect stored(tab) == before
}

test "a face is given a width, a color and a pen, and keeps its colors and its eye" {
  tab = open_with_a_face()
  eye = stored(tab).strokes[1..].list()
  drag(tab, [(250, 100)])
  for button in ["Bold", "Blue", "Doze"] { tab.click(button) }
  expect stored(tab).strokes
    == [Stroke { ..square(100, 100, 300), pen: :doze, color: :blue, nib: :bold }] + eye
  expect colors(tab, [(300, 300), (180, 185)]) == ["Lime", "White"]
}

test "a width lasts through resizing and copying, whichever comes first" {
  tab = open_to_select([line([(200, 300), (400, 300)])])
  drag(tab, [(300, 300)])
  is_width_first = each(true, false)
  if is_width_first { tab.click("Fine") }
  expect pull(tab, -50, 0) == ["50%"]
  if not is_width_first { tab.click("Fine") }
  tab.click("Copy")
  copies = [line([(250, 300), (350, 300)], nib: :fine), line([(270, 320), (370, 320)], nib: :fine)]
  expect stored(tab) == Doodle { strokes: copies }
}

test "a width shows during a drag, and lasts through moving, flipping and turning" {
  tab = open_with_two_lines()
  drag(tab, [(300, 200)])
  tab.click("Bold")
  start_drag(tab, [(300, 200), (300, 300)])
  expect 11 <= thickness(tab, 300, 300) <= 13 and 4 <= thickness(tab, 300, 400) <= 6
  expect not rows_of(tab, mark, 300, 300).is_empty()
  tab.pointer_up()
  tab.click("Flip")
  expect turn_to(tab, 500, 300) == ["90°"]
  expect stored(tab).strokes
    == [line([(300, 500), (300, 100)], nib: :bold), line([(100, 400), (500, 400)])]
}

test "giving a line back its width leaves no mark, though it had joined another" {
  tab = open_to_select([
    line([(120, 300), (520, 300)], pen: :ripple),
    line([(120, 310), (520, 310)], pen: :hiccup),
  ])

  before = stored(tab)
  drag(tab, [(300, 298)])
  tab.click("Bold")
  expect stored(tab).strokes.map(it => it.nib) == [:bold, :medium]
  tab.click("Medium")
  expect stored(tab) == before
}

test "the next line has the width that was chosen, and with nothing selected it goes back to Draw" {
  tab = open_blank_sheet()
  drag(tab, [(100, 300), (500, 300)])
  tab.press("v")
  drag(tab, [(300, 300)])
  tab.click("Bold")
  tab.press("d")
  drag(tab, [(300, 500)])
  tab.press("v")
  tab.click("Fine")
  expect lit(tab) == ["Draw", "Shiver", "Fine"]
  expect stored(tab).strokes.map(it => it.nib) == [:bold, :bold]
}

test "a width that's past the limit on ink is refused, and isn't kept for the next change" {
  set_time_limit(120s)
  tab = open_to_select(
    List.filled_by(100, i => line([(100 + i % 10 * 2, 100 + i / 10 * 3)], nib: :fine))
  )
  before = stored(tab)
  loop_around(tab, 50, 50, 200, 200)
  tab.click("Bold")
  expect tab.is_visible("There's too much ink here to make that change. Erase some to make room.")
  expect stored(tab) == before and tab.is_disabled("Undo") and selected(tab) == "100 lines selected"
  tab.press("right")
  expect stored(tab).strokes[0] == line([(101, 100)], nib: :fine)
}
