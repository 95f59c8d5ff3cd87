import test_tabs { open_tab }
import ./doodler { color_at, drag, has_ink_near, open_blank_sheet }

with test_tabs

test "a first visit opens on the cat, and a blank sheet stays blank" {
  tab = open_tab("/")
  expect color_at(tab, 310, 245) == "#ff9a3d"
  tab.click("New sheet")
  tab.reload()
  expect color_at(tab, 310, 245) == "bare"
}

test "an example takes the doodle's place, until it's undone" {
  tab = open_blank_sheet()
  drag(tab, [(20, 620), (200, 620)])
  tab.click("Examples")
  tab.click("Rocket")
  expect color_at(tab, 320, 240) == "#8fd8f5" and not has_ink_near(tab, 100, 620)
  tab.click("Undo")
  expect color_at(tab, 320, 240) == "bare" and has_ink_near(tab, 100, 620)
}
