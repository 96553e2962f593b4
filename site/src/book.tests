import test_tabs
import ./page_helpers { choose, open_game, text_of }
import ./rules/helpers { finished, planned }

with test_tabs

test "the cards show today's prices, and which patterns are locked" {
  tab = open_game(
    [finished(:sheep, 0, 0), finished(:wheel, 20, 0), planned(:poppy, 40, 0)],
    pennies: 15,
  )
  expect text_of(tab, ".pattern:not(.locked) .name") == "Sheep | Cornflower | Marigold"
  expect text_of(tab, ".pattern:not(.locked) .price") == "15 | 6 | 6"
  expect text_of(tab, "#card-poppy .price") == "Locked"
}

test "a card says when the cloth has no room left for it" {
  // These leave gaps that are 23 squares tall at most. The fox needs 18, and the peacock 24.
  rows = [planned(:cottage, 5, 21), planned(:cottage, 40, 21), planned(:cottage, 70, 21)]
  tab = open_game(rows)
  expect text_of(tab, "#card-peacock .price") == "No room"
  expect text_of(tab, "#card-fox .price") == "Locked"
  choose(tab, :peacock)
  expect text_of(tab, "#guide") == "This cloth has no room left for a peacock."
}
