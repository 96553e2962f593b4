import test_tabs { css }
import ./page_helpers { open_game }

with test_tabs

test "the keyboard alone can find out what a color is spun from" {
  tab = open_game([])
  tab.press("?")
  expect tab.is_visible("A wheel spins russet from wool, red dye and yellow dye.")
}
