// Gives selected lines another width on the page.
import test_tabs { BrowserTab }
import ./doodler { drag, ink, lit, messages, open_blank_sheet, rows_of, start_drag, stored }
import ./selector {
  colors, loop_around, mark, open_to_select, open_with_a_face, open_with_two_lines, pull,
  saved_strip, selected, thumbnail, turn_to,
}
import ./rules/doodle { Doodle, Stroke }
import ./rules/sketches { line, square }

with test_tabs

// How many whole pixels of ink a level line has across it. Its two edges may be faint.
fn thickness(tab: BrowserTab, x: Int, y: Int) -> Int { rows_of(tab, ink, x, y).size }

test "Bold goes to just the selected line, in one step that's stored" {
  other = line([(100, 400), (500, 400)])
  tab = open_to_select([line([(100, 300), (500, 300)]), other])
  before = stored(tab)
  drag(tab, [(300, 300)])
  tab.click("Bold")
  expect stored(tab).strokes == [line([(100, 300), (500, 300)], nib: :bold), other]
  expect selected(tab) == "1 line selected" and lit(tab) == ["Select", "Shiver", "Bold"]
  expect 11 <= thickness(tab, 300, 300) <= 13 and 4 <= thickness(tab, 300, 400) <= 6
  if each(false, true) {
    tab.reload()
    expect 11 <= thickness(tab, 300, 300) <= 13 and 4 <= thickness(tab, 300, 400) <= 6
  } else {
    tab.click("Undo")
    expect stored(tab) == before and 4 <= thickness(tab, 300, 300) <= 6
  }
}

test "a width shows in the frames and the sticker, as if the line had been drawn with it" {
  set_time_limit(120s)
  tab = open_to_select([line([(100, 300), (500, 300)], nib: :bold)])
  (frame, strip) = (thumbnail(tab), saved_strip(tab))
  drag(tab, [(300, 300)])
  tab.click("Fine")
  expect thumbnail(tab) != frame and saved_strip(tab) != strip

  // A new selection knows nothing of the width that the line had at first.
  tab.press("escape")
  drag(tab, [(300, 300)])
  tab.click("Bold")
  expect thumbnail(tab) == frame and saved_strip(tab) == strip
}

test "a width that's already lit goes to lines and dots, and pressing it again adds no step" {
  before = [line([(100, 200), (500, 200)], nib: :fine), line([(300, 300)], nib: :bold)]
  tab = open_to_select(before)
  loop_around(tab, 50, 150, 550, 350)
  expect lit(tab).has("Medium")
  for _ in 0..2 {
    tab.click("Medium")
    expect stored(tab).strokes == [line([(100, 200), (500, 200)]), line([(300, 300)])]
  }

  tab.click("Undo")
  expect stored(tab).strokes == before and tab.is_disabled("Undo")
}

test "the width that the lines all have adds no step, wherever they've been put" {
  tab = open_with_a_face()
  before = stored(tab)
  loop_around(tab, 130, 150, 230, 250)
  tab.click("Medium")
  expect stored(tab) == before
  if each(false, true) { tab.click("Copy") } else { drag(tab, [(180, 200), (390, 300)]) }
  tab.click("Medium")
  expect selected(tab) == "2 lines selected"
  tab.click("Undo")
  expect stored(tab) == before
}

test "a face is given a width, a color and a pen, and keeps its colors and its eye" {
  tab = open_with_a_face()
  eye = stored(tab).strokes[1..].list()
  drag(tab, [(250, 100)])
  for button in ["Bold", "Blue", "Doze"] { tab.click(button) }
  expect stored(tab).strokes
    == [Stroke { ..square(100, 100, 300), pen: :doze, color: :blue, nib: :bold }] + eye
  expect colors(tab, [(300, 300), (180, 185)]) == ["Lime", "White"]
}

test "a width lasts through resizing and copying, whichever comes first" {
  tab = open_to_select([line([(200, 300), (400, 300)])])
  drag(tab, [(300, 300)])
  is_width_first = each(true, false)
  if is_width_first { tab.click("Fine") }
  expect pull(tab, -50, 0) == ["50%"]
  if not is_width_first { tab.click("Fine") }
  tab.click("Copy")
  copies = [line([(250, 300), (350, 300)], nib: :fine), line([(270, 320), (370, 320)], nib: :fine)]
  expect stored(tab) == Doodle { strokes: copies }
}

test "a width shows during a drag, and lasts through moving, flipping and turning" {
  tab = open_with_two_lines()
  drag(tab, [(300, 200)])
  tab.click("Bold")
  start_drag(tab, [(300, 200), (300, 300)])
  expect 11 <= thickness(tab, 300, 300) <= 13 and 4 <= thickness(tab, 300, 400) <= 6
  expect not rows_of(tab, mark, 300, 300).is_empty()
  tab.pointer_up()
  tab.click("Flip")
  expect turn_to(tab, 500, 300) == ["90°"]
  expect stored(tab).strokes
    == [line([(300, 500), (300, 100)], nib: :bold), line([(100, 400), (500, 400)])]
}

test "giving a line back its width leaves no mark, though it had joined another" {
  tab = open_to_select([
    line([(120, 300), (520, 300)], pen: :ripple),
    line([(120, 310), (520, 310)], pen: :hiccup),
  ])

  before = stored(tab)
  drag(tab, [(300, 298)])
  tab.click("Bold")
  expect stored(tab).strokes.map(it => it.nib) == [:bold, :medium]
  tab.click("Medium")
  expect stored(tab) == before
}

test "the next line has the width that was chosen, and with nothing selected it goes back to Draw" {
  tab = open_blank_sheet()
  drag(tab, [(100, 300), (500, 300)])
  tab.press("v")
  drag(tab, [(300, 300)])
  tab.click("Bold")
  tab.press("d")
  drag(tab, [(300, 500)])
  tab.press("v")
  tab.click("Fine")
  expect lit(tab) == ["Draw", "Shiver", "Fine"]
  expect stored(tab).strokes.map(it => it.nib) == [:bold, :bold]
}

// There's no room for these to be Bold.
fn fine_dots() -> List<Stroke> {
  List.filled_by(100, i => line([(100 + i % 10 * 2, 100 + i / 10 * 3)], nib: :fine))
}

test "a width that's past the limit on ink is refused, and isn't kept for the next change" {
  set_time_limit(120s)
  tab = open_to_select(fine_dots())
  before = stored(tab)
  loop_around(tab, 50, 50, 200, 200)
  tab.click("Bold")
  expect tab.is_visible("There's too much ink here to make that change. Erase some to make room.")
  expect stored(tab) == before and tab.is_disabled("Undo") and selected(tab) == "100 lines selected"
  tab.press("right")
  expect stored(tab).strokes[0] == line([(101, 100)], nib: :fine)
}

test "a width that's refused is still that of the next line" {
  set_time_limit(120s)
  tab = open_to_select(fine_dots())
  loop_around(tab, 50, 50, 200, 200)
  tab.click("Bold")
  expect messages(tab)
    == ["There's too much ink here to make that change. Erase some to make room."]
  tab.click("Draw")
  drag(tab, [(400, 400)])
  expect stored(tab).strokes == fine_dots() + [line([(400, 400)], nib: :bold)]
}
