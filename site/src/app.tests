import math { tau }
import test_tabs { becomes_true, css, open_tab }
import ./doodler { drag, lit, messages }
import ./selector { colors }

with test_tabs

test "the README's first sticker comes out as it says" {
  set_time_limit(120s)
  tab = open_tab("/")
  tab.click("New sheet")
  drag(tab, List.filled_by(25, i => {
    angle = tau * F64(i) / 24.0
    (x, y) = (320.0 + 200.0 * angle.cos(), 320.0 + 200.0 * angle.sin())
    (x.to_int_clamped(0, 640), y.to_int_clamped(0, 640))
  }))

  for eye in [(250, 260), (390, 260)] { drag(tab, [eye]) }
  tab.click("Ripple")
  drag(tab, [(230, 380), (280, 420), (360, 420), (410, 380)])
  tab.click("Fill")
  drag(tab, [(190, 330)])
  expect colors(tab, [(320, 320), (60, 60)]) == ["Lemon", "bare"] and messages(tab).is_empty()

  tab.click("Save")
  for i, button in ["Save strip", "Save GIF"] {
    tab.click(button)
    expect becomes_true(5s, () => tab.downloads().size > i)
  }

  expect tab.downloads().map(file => file.name) == ["doodle-strip-24-frames.png", "doodle.gif"]
  strip = tab.downloads()[0].body
  expect strip.be32(16) == 24 * 320 and strip.be32(20) == 320
}

test "the page and its dialog fit a phone, a tablet and a laptop" {
  (width, height) = each((360, 740), (844, 390), (820, 1180), (1280, 720))
  tab = open_tab("/")
  tab.resize(width, height)
  expect not tab.overflows_horizontally(css("html"))
  expect tab.bounding_box(css("#sheet")).width >= 290.0
  tab.click("Save")
  expect not tab.overflows_horizontally(css("dialog"))
}

test "the keys that the help lists pick the tools and the pens" {
  tab = open_tab("/")
  tab.click("Help")
  expect tab.has_text(css("dialog"), "Hiccup. Sits quietly, and then jumps, every 12 frames.")
  expect tab.has_text(css("dialog"), "Select takes the lines inside a loop")
  expect tab.has_text(css("dialog"), "Fine, Medium or Bold gives them all that width")
  tab.click("Close")

  for (key, tool, pen) in [
    ("f", "Fill", "Shiver"), ("2", "Draw", "Ripple"), ("e", "Erase", "Ripple"),
    ("d", "Draw", "Ripple"), ("s", "Swap", "Ripple"), ("3", "Swap", "Hiccup"),
    ("4", "Swap", "Doze"), ("1", "Swap", "Shiver"), ("v", "Select", "Shiver"),
    ("2", "Draw", "Ripple"),
  ] {
    tab.press(key)
    expect lit(tab) == [tool, pen, "Medium"]
  }
}

test "random clicks and keys break nothing" {
  set_time_limit(120s)
  tab = open_tab("/")
  tab.run_random_steps(60)
}
