// What a doodler does and sees with Select in hand, for page tests.
import test_tabs { BrowserTab, becomes_true, css, wait }
import ./doodler { color_at, drag, open_with, start_drag }
import ./rules/colors { Color }
import ./rules/doodle { Stroke }
import ./rules/outlines { outline }
import ./rules/sketches { line, square }

// The color of the rim around a selected line.
pub const mark = "#1f5fe0"

// The page with Select in hand.
pub fn open_to_select(strokes: [Stroke]) -> BrowserTab {
  tab = open_with(strokes)
  tab.press("v")
  tab
}

pub fn open_with_two_lines() -> BrowserTab {
  open_to_select([line([(100, 200), (500, 200)]), line([(100, 400), (500, 400)])])
}

pub fn open_with_a_face() -> BrowserTab {
  tab = open_to_select([
    square(100, 100, 300),
    outline(:shiver, "O 180 200 60 60"),
    line([(180, 200)]),
  ])
  fill(tab, "Lime", 300, 300)
  fill(tab, "White", 180, 185)
  tab
}

// It leaves Select in hand.
pub fn fill(tab: BrowserTab, color: Str, x: Int, y: Int) {
  for button in ["Fill", color] { tab.click(button) }
  drag(tab, [(x, y)])
  tab.click("Select")
}

pub fn loop_around(tab: BrowserTab, left: Int, top: Int, right: Int, bottom: Int) {
  drag(tab, [(left, top), (right, top), (right, bottom), (left, bottom)])
}

pub fn selected(tab: BrowserTab) -> Text {
  if tab.count(css(".selection")) == 0 { "nothing" } else { tab.name_of(css(".selection")) }
}

// The colors at some places, by their names in the palette.
pub fn colors(tab: BrowserTab, places: [(Int, Int)]) -> List<Text> {
  places.map(((x, y)) => {
    css_color = color_at(tab, x, y)
    if Color.all.first_where(it => it.css == css_color) is some(color) {
      "{color.label}"
    } else {
      css_color
    }
  })
}

// Where one of the handles is shown, in the sheet's pixels.
pub fn handle(tab: BrowserTab, selector: Str) -> (Int, Int) {
  (paper, knob) = (tab.bounding_box(css("#sheet")), tab.bounding_box(css(selector)))
  (
    ((knob.x + knob.width / 2.0 - paper.x) * 640.0 / paper.width).round().to_int_clamped(0, 640),
    ((knob.y + knob.height / 2.0 - paper.y) * 640.0 / paper.width).round().to_int_clamped(0, 640),
  )
}

const low_right = ".handle:nth-child(5)"

// Pulls the low right corner, and returns the size that was shown.
pub fn pull(tab: BrowserTab, x: Int, y: Int) -> List<Text> {
  (from_x, from_y) = handle(tab, low_right)
  start_drag(tab, [(from_x, from_y), (from_x + x, from_y + y)])
  shown = tab.texts(css(".measure"))
  tab.pointer_up()
  shown
}

// Drags the turner to a place, and returns the angle that was shown.
pub fn turn_to(tab: BrowserTab, x: Int, y: Int) -> List<Text> {
  start_drag(tab, [handle(tab, ".turner"), (x, y)])
  shown = tab.texts(css(".measure"))
  tab.pointer_up()
  shown
}

pub fn saved_strip(tab: BrowserTab) -> List<u8> {
  count = tab.downloads().size
  for button in ["Save", "Save strip"] { tab.click(button) }
  expect becomes_true(5s, () => tab.downloads().size > count)
  tab.click("Close")
  tab.downloads()[count].body
}

// The colors down the middle of the first frame's thumbnail, where a line at y = 300 is.
pub fn thumbnail(tab: BrowserTab) -> List<Text> {
  wait(200ms)
  canvas = css("[aria-label='Frame 1'] canvas")
  side = tab.bounding_box(canvas).width
  List.filled_by(12, i => {
    color = tab.color_at(canvas, side / 2.0, side * F64(47 + i) / 112.0)
    "{color.r} {color.b} {color.a}"
  })
}
