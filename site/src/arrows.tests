// Moves selected lines with the arrow keys.
import random
import test_tabs
import ./doodler { drag, stored }
import ./selector { colors, loop_around, open_to_select, open_with_two_lines, selected }
import ./rules/doodle { Doodle }
import ./rules/sketches { line }

with test_tabs

test "each arrow moves the lines a pixel, as one step" {
  tab = open_to_select([line([(100, 100)])])
  drag(tab, [(100, 100)])
  for key in ["right", "right", "down", "down", "down", "left", "up"] { tab.press(key) }
  expect stored(tab).strokes == [line([(101, 102)])]
  tab.click("Undo")
  tab.press("up")
  expect stored(tab).strokes == [line([(101, 103)])]

  drag(tab, [(101, 103)])
  tab.key_down("right")
  for _ in 0..3 { tab.key_repeat("right") }
  expect stored(tab).strokes == [line([(105, 103)])]
}

// The line is two pixels from a corner, so some presses change nothing, or only do so at first.
test "each press of an arrow that changes anything is one step, whatever happens while it's held" {
  set_time_limit(120s)
  tab = open_to_select([line([(2, 2), (60, 2), (60, 60)])])
  var dice = random.new(each(0..3)), steps = List<Doodle>()
  for _ in 0..8 {
    key = ["left", "right", "up", "down"][dice.below(4)]
    var has_step = false
    for i in 0..1 + dice.below(6) {
      match dice.below(8) {
        0 => drag(tab, [(300, 300)])
        1 if selected(tab) != "nothing" => {
          steps.push(stored(tab))
          tab.click("Flip")
          has_step = false
        }
        else => if selected(tab) == "nothing" { loop_around(tab, 200, 200, -20, -20) }
      }

      before = stored(tab)
      if i == 0 { tab.key_down(key) } else { tab.key_repeat(key) }
      if stored(tab) == before or has_step { continue }
      steps.push(before)
      has_step = true
    }

    tab.key_up(key)
  }

  expect steps.size >= 4
  for _, before in reverse steps {
    tab.click("Undo")
    expect stored(tab) == before
  }

  expect tab.is_disabled("Undo")
}

test "a nudge keeps the stripe on the cat's cup, and the rocket's red nose" {
  (example, outline_at, places, wanted) = each(
    ("Cat nap", (172, 350), [(310, 403), (220, 470)], "White Sky"),
    ("Rocket", (320, 45), [(320, 115), (280, 340)], "Tomato White"),
  )

  tab = open_to_select([])
  for button in ["Examples", example] { tab.click(button) }
  before = stored(tab)
  drag(tab, [outline_at])
  tab.press("right")
  expect stored(tab) != before and colors(tab, places).join(" ") == wanted
}

test "the arrows in a menu leave the selection alone" {
  tab = open_with_two_lines()
  before = stored(tab)
  drag(tab, [(300, 400)])
  tab.click("Examples")
  for key in ["down", "left", "escape"] { tab.press(key) }
  expect stored(tab) == before and selected(tab) == "1 line selected"
}

test "an arrow that's pressed while another is held is a step of its own" {
  tab = open_to_select([line([(100, 100)])])
  drag(tab, [(100, 100)])
  for (key, repeats) in [("right", 9), ("down", 4)] {
    tab.key_down(key)
    for _ in 0..repeats { tab.key_repeat(key) }
  }

  for key in ["right", "down"] { tab.key_up(key) }
  expect stored(tab).strokes == [line([(110, 105)])]
  for (button, place) in [
    ("Undo", (110, 100)), ("Undo", (100, 100)), ("Redo", (110, 100)), ("Redo", (110, 105)),
  ] {
    tab.click(button)
    expect stored(tab).strokes == [line([place])]
  }
}
