import test_tabs { BrowserTab, css, open_tab, wait }
import ./doodler { color_at, drag, has_ink_near, lines_at, open_blank_sheet, stored }

with test_tabs

test "a first visit opens on the cat, and a blank sheet stays blank" {
  tab = open_tab("/")
  expect color_at(tab, 310, 245) == "#ff9a3d"
  tab.click("New sheet")
  tab.reload()
  expect color_at(tab, 310, 245) == "bare"
}

test "an example takes the doodle's place, until it's undone" {
  tab = open_blank_sheet()
  drag(tab, [(20, 620), (200, 620)])
  tab.click("Examples")
  tab.click("Rocket")
  tab.click("Replace it")
  expect color_at(tab, 320, 240) == "#8fd8f5" and not has_ink_near(tab, 100, 620)
  tab.click("Undo")
  expect color_at(tab, 320, 240) == "bare" and has_ink_near(tab, 100, 620)
}

fn choose(tab: BrowserTab, example: Str) {
  tab.click("Examples")
  tab.click(example)
}

fn is_asking(tab: BrowserTab) -> Bool { tab.is_visible("Keep it") }
fn lines(tab: BrowserTab) -> List<Bool> { lines_at(tab, [100, 200]) }

test "New sheet and Examples replace a doodle only when they're told to" {
  tab = open_blank_sheet()
  for y in [100, 200] { drag(tab, [(100, y), (500, y)]) }
  tab.click("Undo")
  tab.click("New sheet")
  expect is_asking(tab)
  tab.press("escape")
  expect not is_asking(tab) and lines(tab) == [true, false]
  tab.click("Redo")
  expect lines(tab) == [true, true]

  choose(tab, "Rocket")
  tab.click("Keep it")
  tab.reload()
  expect lines(tab) == [true, true]

  tab.click("New sheet")
  tab.click("Replace it")
  expect lines(tab) == [false, false] and tab.is_visible("Draw something here")
  tab.click("Undo")
  expect lines(tab) == [true, true]
}

test "the question starts on keeping, and nothing changes while it's asked" {
  tab = open_blank_sheet()
  drag(tab, [(100, 100), (500, 100)])
  doodle = stored(tab)
  if each(false, true) { tab.click("New sheet") } else { choose(tab, "Cat nap") }
  expect tab.has_text(css("dialog"), "Your doodle will be replaced.") and tab.is_focused("Keep it")
  tab.press("ctrl+z")
  expect stored(tab) == doodle
  tab.press("enter")
  expect not is_asking(tab) and stored(tab) == doodle
  expect tab.is_disabled("Redo") and lines(tab) == [true, false]
}

test "an example is replaced with no question, unless it has been drawn on" {
  tab = open_tab("/")
  choose(tab, "Jellyfish")
  expect not is_asking(tab) and color_at(tab, 320, 150) == "#ffa3c4"
  drag(tab, [(30, 600)])
  choose(tab, "Rocket")
  tab.click("Keep it")
  tab.click("Undo")
  choose(tab, "Rocket")
  expect not is_asking(tab) and color_at(tab, 320, 240) == "#8fd8f5"

  tab.reload()
  tab.click("New sheet")
  expect not is_asking(tab) and tab.is_visible("Draw something here")
  choose(tab, "Cat nap")
  expect not is_asking(tab) and color_at(tab, 310, 245) == "#ff9a3d"
}

test "what another tab draws is asked about too, and outlasts a question that's open" {
  (first, second) = (open_blank_sheet(), open_tab("/"))
  drag(second, [(100, 100), (500, 100)])
  wait(200ms)
  choose(first, "Rocket")
  drag(second, [(100, 200), (500, 200)])
  wait(200ms)
  first.click("Keep it")
  expect lines(first) == [true, true] and lines(second) == [true, true]
}

test "the question names all that ends Undo" {
  tab = open_blank_sheet()
  drag(tab, [(100, 100), (500, 100)])
  choose(tab, "Rocket")
  for end in ["100 more steps", "a change in another tab", "leave this page"] {
    expect tab.has_text(css("dialog"), end)
  }
}

test "a doodle that was replaced comes back after an arrow has been held" {
  set_time_limit(120s)
  tab = open_blank_sheet()
  for y in [100, 200] { drag(tab, [(100, y), (500, y)]) }
  own = stored(tab)
  choose(tab, "Rocket")
  tab.click("Replace it")
  rocket = stored(tab)
  drag(tab, [(30, 30)])
  dotted = stored(tab)
  tab.press("v")
  drag(tab, [(30, 30)])
  tab.key_down("right")
  for _ in 0..110 { tab.key_repeat("right") }
  tab.key_up("right")
  expect has_ink_near(tab, 141, 30)
  for before in [dotted, rocket, own] {
    tab.click("Undo")
    expect stored(tab) == before
  }
}

test "Undo brings a replaced doodle back until the 100 more steps that the question names" {
  set_time_limit(120s)
  tab = open_blank_sheet()
  drag(tab, [(100, 100), (500, 100)])
  tab.click("New sheet")
  tab.click("Replace it")
  drag(tab, [(30, 30)])
  tab.press("v")
  drag(tab, [(30, 30)])
  count = each(99, 100)
  for _ in 1..count { tab.press("right") }
  for _ in 0..=count { tab.press("ctrl+z") }
  expect lines(tab) == [count < 100, false]
}
