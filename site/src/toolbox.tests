import test_tabs { BrowserTab, css }
import ./doodler {
  color_at, count_leaps, drag, has_ink_near, ink, lit, open_blank_sheet, open_with, rows_of, stored,
}
import ./rules/outlines { outline }

with test_tabs

test "a line has the color and the width that were picked" {
  tab = open_blank_sheet()
  tab.click("Fine")
  drag(tab, [(100, 100), (500, 100)])
  tab.click("Bold")
  tab.click("Blue")
  drag(tab, [(100, 200), (500, 200)])
  expect 1 <= rows_of(tab, ink, 300, 100).size <= 3
  expect 11 <= rows_of(tab, "#3b74e8", 300, 200).size <= 13
  expect lit(tab) == ["Draw", "Shiver", "Bold"]
}

test "a hiccup waits, and then leaps upward" {
  tab = open_blank_sheet()
  tab.click("Hiccup")
  drag(tab, [(100, 200), (500, 200)])
  expect 1 <= count_leaps(tab, 300, 200) <= 2
}

// A small circle that's filled with Tomato, with "No color" in hand.
fn open_to_wipe_an_eye() -> BrowserTab {
  tab = open_with([outline(:shiver, "O 320 300 24 24")])
  for button in ["Blue", "Fill", "Tomato"] { tab.click(button) }
  drag(tab, [(320, 300)])
  tab.click("No color")
  tab
}

test "No color wipes a small shape in one step, and is silent where there's nothing to wipe" {
  tab = open_to_wipe_an_eye()
  expect tab.texts(css(".colors [aria-pressed=true]")) == ["No color"]
  drag(tab, [(320, 300)])
  expect color_at(tab, 320, 300) == "bare" and has_ink_near(tab, 320, 288)

  (doodle, screen) = (stored(tab), tab.screen())
  for place in [(320, 300), (100, 100)] { drag(tab, [place]) }
  expect stored(tab) == doodle and tab.screen() == screen
  tab.click("Undo")
  expect color_at(tab, 320, 300) == "#f0483e"
}

test "No color is refused on a line" {
  tab = open_to_wipe_an_eye()
  drag(tab, [(320, 288)])
  expect tab.is_visible("That's a line. Tap inside a shape to color it.")
  expect color_at(tab, 320, 300) == "#f0483e"
}

test "No color is only for Fill, and lines keep the color that they had" {
  tab = open_to_wipe_an_eye()
  for tool in ["Erase", "Swap", "Draw"] {
    tab.click(tool)
    expect not tab.is_visible("No color")
  }

  drag(tab, [(100, 100), (500, 100)])
  expect not rows_of(tab, "#3b74e8", 300, 100).is_empty()
}

test "the hint speaks of wiping just while No color is in hand" {
  tab = open_to_wipe_an_eye()
  expect tab.texts(css(".hint")) == ["Tap inside a shape to wipe its color."]
  tab.click("Draw")
  expect tab.texts(css(".hint")) == ["Draw anything. Lines that touch will stay joined."]
  for button in ["Fill", "Lime"] { tab.click(button) }
  expect tab.texts(css(".hint")) == ["Tap inside a closed shape to color it."]
}
