import test_tabs { css }
import ./rules/figure { Placement }
import ./page_helpers { choose, open_game, placements }

with test_tabs

test "holding P pauses the game, and doesn't resume it" {
  tab = open_game([])
  tab.key_down("p")
  tab.key_repeat("p")
  expect tab.is_visible("Resume")
}

// What shows after a key is held with a pattern in hand, and what Enter then puts down.
fn after_holding(key: Str, repeats: Int) -> (Text, Text?, List<Placement>) {
  tab = open_game([], pennies: 60)
  choose(tab, :sheep)
  tab.key_down(key)
  for _ in 0..repeats { tab.key_repeat(key) }
  tab.key_up(key)
  tab.press("enter")
  outcome =
    (tab.screen(), tab.attribute(css("header [aria-pressed]"), "aria-pressed"), placements(tab))
  tab.close()
  outcome
}

test "every shortcut does the same whether it's pressed or held" {
  set_time_limit(120s)
  for command in commands {
    expect after_holding(command.keys, 1) == after_holding(command.keys, 0)
  }
}
