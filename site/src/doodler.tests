// What a doodler does and sees, for page tests. Positions are the sheet's pixels, from 0 to 640.
import json
import test_tabs { BrowserTab, css, open_blank_tab, open_tab, wait }
import ./rules/doodle { Doodle, Stroke }

pub fn open_blank_sheet() -> BrowserTab {
  tab = open_tab("/")
  tab.click("New sheet")
  tab
}

pub fn open_with(strokes: [Stroke]) -> BrowserTab {
  tab = open_blank_tab()
  store_doodle(tab, Doodle { strokes })
  tab.visit("/")
  tab
}

// Stores a doodle as another tab would.
pub fn store_doodle(tab: BrowserTab, doodle: Doodle, is_heard: Bool = true) {
  tab.store(:local, "doodle", json.encode(doodle), is_heard: is_heard)
}

pub fn stored(tab: BrowserTab) -> Doodle {
  json.decode<Doodle>(tab.stored(:local, "doodle") else panic("nothing was stored"))
}

// A position on the sheet, in the pixels of the screen.
pub fn on_screen(tab: BrowserTab, position: Int) -> F64 {
  F64(position) * tab.bounding_box(css("#sheet")).width / 640.0
}

pub fn move_to(tab: BrowserTab, x: Int, y: Int) {
  tab.point_at(css("#sheet"), on_screen(tab, x), on_screen(tab, y))
}

// Presses at the first place and moves through the rest, without letting go.
pub fn start_drag(tab: BrowserTab, places: [(Int, Int)]) {
  for i, (x, y) in places {
    move_to(tab, x, y)
    if i == 0 { tab.pointer_down() }
  }
}

pub fn drag(tab: BrowserTab, places: [(Int, Int)]) {
  start_drag(tab, places)
  tab.pointer_up()
}

pub fn draw_square(tab: BrowserTab, left: Int, top: Int, size: Int) {
  (right, bottom) = (left + size, top + size)
  drag(tab, [(left, top), (right, top), (right, bottom), (left, bottom), (left, top)])
}

// The color on the sheet as CSS writes it, "bare" where there's only paper, or "faint" where the
// paper shows through, as at the edge of a line.
pub fn color_at(tab: BrowserTab, x: Int, y: Int) -> Text {
  scaled_color_at(tab, on_screen(tab, 1), x, y)
}

fn scaled_color_at(tab: BrowserTab, scale: F64, x: Int, y: Int) -> Text {
  // This aims at the middle of one of the canvas's own pixels, so that rounding can't change which.
  color = tab.color_at(css("#sheet"), (F64(x) + 0.25) * scale, (F64(y) + 0.25) * scale)
  match color.a {
    0 => "bare"
    255 => "#{color.r.hex(2)}{color.g.hex(2)}{color.b.hex(2)}"
    else => "faint"
  }
}

// The rows near `y` that have this color, in one column.
pub fn rows_of(tab: BrowserTab, color: Str, x: Int, y: Int) -> List<Int> {
  scale = on_screen(tab, 1)
  List.filled_by(21, i => y - 10 + i).filter(row => scaled_color_at(tab, scale, x, row) == color)
}

pub const ink = "#2b2440"

// Whether a line in the first color passes a place, give or take its wiggle.
pub fn has_ink_near(tab: BrowserTab, x: Int, y: Int) -> Bool {
  not rows_of(tab, ink, x, y).is_empty()
}

// In how many of the next twelve frames a level line is wholly above where it was drawn. A shiver
// repeats every three frames, so only a hiccup can give 1 or 2.
pub fn count_leaps(tab: BrowserTab, x: Int, y: Int) -> Int {
  var leaps = 0
  for _ in 0..12 {
    if rows_of(tab, ink, x, y).all(row => row < y) { leaps += 1 }
    wait(100ms)
  }

  leaps
}

// For each of some rows, whether a line crosses the middle of the sheet there.
pub fn lines_at(tab: BrowserTab, rows: [Int]) -> List<Bool> {
  rows.map(y => has_ink_near(tab, 300, y))
}

// The tool, the pen and the width that are in hand.
pub fn lit(tab: BrowserTab) -> List<Text> { tab.texts(css(".toolbox .tile[aria-pressed=true]")) }

// The notices that the page is showing, without their buttons.
pub fn messages(tab: BrowserTab) -> List<Text> {
  tab.texts(css(".toast")).map(text => text.replace(" ×", ""))
}
