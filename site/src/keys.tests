import test_tabs
import ./page_helpers { open_game }

with test_tabs

test "holding P pauses the game, and doesn't resume it" {
  tab = open_game([])
  tab.key_down("p")
  tab.key_repeat("p")
  expect tab.is_visible("Resume")
}
