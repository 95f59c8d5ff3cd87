import random
import test_tabs { BrowserTab, TestColor, becomes_true, css, open_tab, wait }
import ./rules/doodle { Nib, Stroke }
import ./rules/gif_reader { read_gif }
import ./rules/sketches { line }
import ./doodler { color_at, drag, draw_square, open_blank_sheet, open_with }

with test_tabs

// A hiccuping square, which is 200 pixels wide in a crop of 259, with a smaller one inside it. The
// space between them is colored.
fn open_with_a_square() -> BrowserTab {
  tab = open_blank_sheet()
  tab.click("Hiccup")
  draw_square(tab, 100, 100, 200)
  draw_square(tab, 160, 160, 80)
  tab.click("Fill")
  drag(tab, [(130, 130)])
  tab.click("Save")
  tab
}

// The strip's color in one frame, at a position that's given as fractions of the frame.
fn strip_color(tab: BrowserTab, frame: Int, x: F64, y: F64) -> TestColor {
  height = tab.bounding_box(css("#strip")).height
  tab.color_at(css("#strip"), (F64(frame) + x) * height, y * height)
}

const lemon = TestColor { r: 0xff, g: 0xd8, b: 0x3d, a: 255 }
const white = TestColor { r: 255, g: 255, b: 255, a: 255 }
const paper = TestColor { r: 0xff, g: 0xfc, b: 0xf5, a: 255 }

test "the strip is saved as a picture with room for each frame" {
  tab = open_with_a_square()
  tab.click("128 px")
  expect tab.texts(css(".measures"))
    == ["12 frames of 128 × 128, in a strip 1,536 pixels long. Show each for 100 ms."]
  tab.click("Save strip")
  expect becomes_true(5s, () => tab.downloads().size == 1)
  png = tab.downloads()[0]
  expect png.name == "doodle-strip-12-frames.png" and png.body[1..4] == "PNG".bytes
  expect png.body.be32(16) == 1536 and png.body.be32(20) == 128
}

test "the strip has every frame in order, so the leap is in the ninth" {
  tab = open_with_a_square()
  tab.click("Clear")
  for frame in 0..12 { expect strip_color(tab, frame, 0.23, 0.5) == lemon }

  // The top of the square's ink rests at 0.10, and a leap lifts it past 0.09.
  expect strip_color(tab, 8, 0.5, 0.09).a > 0
  for frame in [0, 3, 6, 7, 10, 11] { expect strip_color(tab, frame, 0.5, 0.09).a == 0 }
}

// How many clear rows there are above the square, in the preview.
fn headroom(tab: BrowserTab, frame: Str, energy: Str) -> Int {
  tab.click("Close")
  tab.click(frame)
  tab.click(energy)
  tab.click("Save")
  side_on_screen = tab.bounding_box(css("#preview")).width
  List
      .filled_by(50, row => tab.color_at(css("#preview"), side_on_screen / 2.0, F64(row)))
      .find_where(color => color.a > 0)
    else panic("the square isn't in the preview")
}

test "the preview shows the current frame, with the energy that was chosen" {
  tab = open_with_a_square()
  tab.click("Clear")
  calm_leap = headroom(tab, "Frame 9", "Calm")
  expect headroom(tab, "Frame 9", "Lively") < calm_leap < headroom(tab, "Frame 1", "Calm")
}

test "the GIF has the same frames, at the speed that was chosen" {
  tab = open_with_a_square()
  tab.click("Close")
  tab.click("Slow")
  tab.click("Save")
  tab.click("Clear")
  tab.click("128 px")
  tab.double_click("Save GIF")
  wait(2s)
  expect tab.downloads().map(file => file.name) == ["doodle.gif"]

  movie = read_gif(tab.downloads()[0].body)
  expect movie.side == 128 and movie.loops_forever and movie.frames.size == 12
  for frame in movie.frames {
    expect frame.hundredths == 16
    expect frame.pixels[64 * 128 + 29] == "#ffd83d" and frame.pixels[64 * 128 + 64] == "clear"
  }

  tops =
    movie.frames.map(frame => (frame.pixels.find_where(pixel => pixel != "clear") else 0) / 128)
  expect tops.min() == tops[8] and tops[8] < tops[0]
}

test "a clear GIF keeps a fine line that's thinner than its pixels" {
  tab = open_blank_sheet()
  tab.click("Fine")
  drag(tab, [(20, 320), (620, 320)])
  for button in ["Save", "Clear", "128 px", "Save GIF"] { tab.click(button) }
  expect becomes_true(5s, () => tab.downloads().size == 1)
  for frame in read_gif(tab.downloads()[0].body).frames {
    for x in 8..120 {
      expect [62, 63, 64, 65].any(y => frame.pixels[y * 128 + x] != "clear")
    }
  }
}

test "a bar of two pens has no slit in it, on the sheet or in any frame of a sticker" {
  set_time_limit(120s)
  tab = open_blank_sheet()
  for (pen, y) in [("Hiccup", 300), ("Ripple", 312)] {
    for button in ["Bold", pen] { tab.click(button) }
    drag(tab, [(120, y), (520, y)])
  }

  for button in ["Wild", "Frame 9"] { tab.click(button) }
  for x in [200, 320, 440] {
    // The canvas rounds a color where edges overlap, so any solid one will do.
    rows = List.filled_by(21, i => 292 + i).filter(y => color_at(tab, x, y).starts_with("#"))
    expect rows.size >= 15 and rows[rows.size - 1] - rows[0] == rows.size - 1
  }

  for button in ["Save", "Clear", "Save GIF"] { tab.click(button) }
  expect becomes_true(5s, () => tab.downloads().size == 1)
  frames = read_gif(tab.downloads()[0].body).frames
  expect frames.size == 24
  for frame in frames {
    // The bar is 25 pixels thick, which is 17 of the sticker's.
    for x in 30..290 by 4 {
      rows = List.filled_by(60, i => 130 + i).filter(y => frame.pixels[y * 320 + x] != "clear")
      expect rows.size >= 15 and rows[rows.size - 1] - rows[0] == rows.size - 1
    }
  }
}

// Fine dots and crosses that are well apart, in five rows of five. Each cross is two lines.
fn scattered_marks(seed: Int, spacing: Int) -> List<Stroke> {
  var dice = random.new(seed), strokes = List<Stroke>()
  for i in 0..25 {
    (x, y) = (30 + i % 5 * spacing + dice.below(9), 30 + i / 5 * spacing + dice.below(9))
    if i % 3 == 0 {
      tilt = dice.below(20)
      strokes.push(line([(x - 20, y - tilt), (x + 20, y + tilt)], nib: :fine))
      strokes.push(line([(x, y - 20), (x, y + 20)], nib: Nib.all[dice.below(3)]))
    } else {
      strokes.push(line([(x, y)], nib: :fine))
    }
  }

  strokes
}

// How many separate marks there are. Pixels that meet at a corner are one mark.
fn count_marks(pixels: [Text], side: Int) -> Int {
  var is_ink = pixels.map(pixel => pixel != "clear"), count = 0
  for start in 0..pixels.size {
    if not is_ink[start] { continue }
    count += 1
    var waiting: List<Int> = [start]
    while waiting.pop() is some(cell) {
      if not is_ink[cell] { continue }
      is_ink[cell] = false
      for row in [cell - side, cell, cell + side] { waiting.extend([row - 1, row, row + 1]) }
    }
  }

  count
}

test "at any size, every frame of a clear GIF has every mark, in one piece" {
  set_time_limit(120s)
  (format, spacing) = (each(Format.all), each(70, 140))
  tab = open_with(scattered_marks(format.side, spacing))
  for button in ["Wild", "Save", "Clear", "{format.side} px", "Save GIF"] { tab.click(button) }
  expect becomes_true(5s, () => tab.downloads().size == 1)
  frames = read_gif(tab.downloads()[0].body).frames
  expect frames.map(frame => count_marks(frame.pixels, format.side)) == [25, 25, 25]
}

fn backing_colors(tab: BrowserTab) -> List<TestColor> {
  [(0.0, 0.0), (0.08, 0.5), (0.5, 0.5)].map(((x, y)) => strip_color(tab, 1, x + 0.005, y + 0.005))
}

test "each backing shows in the corner, beside the ink, and in an area with no color" {
  tab = open_with_a_square()
  expect backing_colors(tab) == [TestColor {}, white, white]
  tab.click("Paper")
  expect backing_colors(tab) == [paper, paper, paper]
  tab.click("Clear")
  expect backing_colors(tab) == [TestColor {}, TestColor {}, TestColor {}]
}

test "a blank sheet can't be saved, and shortcuts don't reach the sheet behind the dialog" {
  tab = open_blank_sheet()
  expect tab.is_disabled("Save")
  drag(tab, [(100, 100), (200, 200)])
  tab.click("Save")
  tab.press("ctrl+z")
  tab.press("escape")
  expect not tab.is_visible("Save strip") and tab.is_visible("A loop of 3 frames")
}

test "the dialog closes if another tab clears the sheet" {
  tab = open_tab("/")
  tab.click("Save")
  expect tab.is_visible("Save strip")
  _ = open_blank_sheet()
  expect becomes_true(1s, () => not tab.is_visible("Save strip"))
}
