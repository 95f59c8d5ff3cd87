import test_tabs { css, open_tab }
import ./doodler { lit }

with test_tabs

test "the page and its dialog fit a phone, a tablet and a laptop" {
  (width, height) = each((360, 740), (844, 390), (820, 1180), (1280, 720))
  tab = open_tab("/")
  tab.resize(width, height)
  expect not tab.overflows_horizontally(css("html"))
  expect tab.bounding_box(css("#sheet")).width >= 290.0
  tab.click("Save")
  expect not tab.overflows_horizontally(css("dialog"))
}

test "the keys that the help lists pick the tools and the pens" {
  tab = open_tab("/")
  tab.click("Help")
  expect tab.has_text(css("dialog"), "Hiccup. Sits quietly, and then jumps, every 12 frames.")
  expect tab.has_text(css("dialog"), "Select takes the lines inside a loop")
  expect tab.has_text(css("dialog"), "Fine, Medium or Bold gives them all that width")
  tab.click("Close")

  for (key, tool, pen) in [
    ("f", "Fill", "Shiver"), ("2", "Draw", "Ripple"), ("e", "Erase", "Ripple"),
    ("d", "Draw", "Ripple"), ("s", "Swap", "Ripple"), ("3", "Swap", "Hiccup"),
    ("4", "Swap", "Doze"), ("1", "Swap", "Shiver"), ("v", "Select", "Shiver"),
    ("2", "Draw", "Ripple"),
  ] {
    tab.press(key)
    expect lit(tab) == [tool, pen, "Medium"]
  }
}

test "random clicks and keys break nothing" {
  set_time_limit(120s)
  tab = open_tab("/")
  tab.run_random_steps(60)
}
