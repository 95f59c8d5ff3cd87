import test_tabs { css, wait }
import ./doodler { count_leaps, drag, ink, open_blank_sheet, rows_of }

with test_tabs

test "a line has the color and the width that were picked" {
  tab = open_blank_sheet()
  tab.click("Fine")
  drag(tab, [(100, 100), (500, 100)])
  tab.click("Bold")
  tab.click("Blue")
  drag(tab, [(100, 200), (500, 200)])
  expect 1 <= rows_of(tab, ink, 300, 100).size <= 3
  expect 11 <= rows_of(tab, "#3b74e8", 300, 200).size <= 13
  expect tab.texts(css(".toolbox .tile[aria-pressed=true]")) == ["Draw", "Shiver", "Bold"]
}

test "a hiccup waits, and then leaps upward" {
  tab = open_blank_sheet()
  tab.click("Hiccup")
  drag(tab, [(100, 200), (500, 200)])
  expect 1 <= count_leaps(tab, 300, 200) <= 2
}
