import test_tabs
import ./doodler { color_at, drag, open_blank_sheet, rows_of }

with test_tabs

const pink = "#e6007a"
const green = "#c4ecdc"

test "the x-ray marks a crossing, and shows less room beside a neighbor" {
  tab = open_blank_sheet()
  drag(tab, [(100, 200), (500, 200)])
  drag(tab, [(200, 100), (200, 300)])
  drag(tab, [(350, 218), (450, 218)])
  tab.click("X-ray")
  expect not rows_of(tab, pink, 200, 200).is_empty() and rows_of(tab, pink, 300, 200).is_empty()

  // The ink reaches 3 pixels from the center. The leash adds 8, or 4 beside a gap of 12.
  expect color_at(tab, 280, 190) == green and color_at(tab, 280, 187) == "bare"
  expect color_at(tab, 400, 191) == "bare" and not rows_of(tab, green, 400, 200).is_empty()

  tab.press("x")
  expect color_at(tab, 280, 190) == "bare"
}
