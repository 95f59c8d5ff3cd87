import test_tabs { BrowserTab, css, open_blank_tab, open_tab, wait }
import ./doodler { drag, ink, open_blank_sheet, rows_of }

with test_tabs

fn current_frame(tab: BrowserTab) -> Text { tab.name_of(css(".frame[aria-current=true]")) }

fn tracing(tab: BrowserTab) -> List<Int> {
  rows_of(tab, ink, 200, 200) + rows_of(tab, ink, 400, 200)
}

test "the loop grows and shrinks to fit the pens that are in use" {
  tab = open_blank_sheet()
  expect tab.is_visible("No frames yet") and tab.count(css(".frame")) == 0

  drag(tab, [(100, 100), (500, 100)])
  expect tab.is_visible("A loop of 3 frames") and tab.texts(css(".sum")) == ["1 × 3"]
  tab.click("Hiccup")
  drag(tab, [(100, 200), (500, 200)])
  expect tab.is_visible("A loop of 12 frames") and tab.texts(css(".sum")) == ["4 × 3", "1 × 12"]
  tab.click("Ripple")
  drag(tab, [(100, 300), (500, 300)])
  expect tab.texts(css(".sum")) == ["8 × 3", "3 × 8", "2 × 12"] and tab.count(css(".frame")) == 24

  tab.click("Frame 20")
  tab.click("Undo")
  expect tab.count(css(".frame")) == 12 and current_frame(tab) == "Frame 8"
}

test "a frame can be held, and the loop goes on from there and wraps around" {
  tab = open_tab("/")
  tab.click("Frame 23")
  wait(1s)
  expect current_frame(tab) == "Frame 23"
  tab.click("Play")
  wait(350ms)
  expect current_frame(tab) == "Frame 2"
  tab.press("p")
  wait(1s)
  expect current_frame(tab) == "Frame 2"
}

test "each rhythm marks the repeat that the frame is in" {
  tab = open_tab("/")
  tab.click("Frame 14")
  for (row, bar) in [(1, 5), (2, 2), (3, 2), (4, 1)] {
    expect tab.count(css(".rhythms li:nth-child({row}) .now:nth-child({bar})")) == 1
  }

  expect tab.count(css(".rhythms .now")) == 4
}

test "the speed sets the pace, and is remembered" {
  tab = open_tab("/")
  tab.click("Slow")
  tab.reload()
  tab.click("Frame 1")
  tab.click("Play")
  wait(1s)
  expect current_frame(tab) == "Frame 7"
}

test "a held frame is redrawn when it's changed for another, or its energy is" {
  tab = open_blank_sheet()
  tab.click("Ripple")
  drag(tab, [(100, 200), (500, 200)])
  tab.click("Frame 1")
  first = tracing(tab)
  tab.click("Frame 4")
  expect tracing(tab) != first
  tab.click("Frame 1")
  expect tracing(tab) == first
  tab.click("Calm")
  expect tracing(tab) != first
}

test "the thumbnails follow the doodle" {
  tab = open_tab("/")
  last = css(".frame:last-child canvas")
  middle = tab.bounding_box(last).width / 2.0
  wait(600ms)
  expect tab.color_at(last, middle, middle * 0.75).g == 0x9a
  tab.click("Examples")
  tab.click("Rocket")
  wait(600ms)
  expect tab.color_at(last, middle, middle * 0.75).g == 0xd8
}

test "nothing moves at first for someone who has asked for less motion" {
  tab = open_blank_tab()
  tab.set_reduced_motion(true)
  tab.visit("/")
  wait(1s)
  expect current_frame(tab) == "Frame 1" and tab.is_visible("Play")
}

test "a held frame is traced again when the energy or the picture changes" {
  tab = open_blank_sheet()
  tab.click("Hiccup")
  drag(tab, [(100, 200), (500, 200)])
  tab.click("Frame 9")
  lively = tracing(tab)
  tab.click("Calm")
  expect not tracing(tab).is_empty() and tracing(tab) != lively
  tab.click("Lively")
  expect tracing(tab) == lively

  // The new line's knots come first, since they're farther left.
  drag(tab, [(20, 500), (60, 500)])
  expect tracing(tab) == lively
}
