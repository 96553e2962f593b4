import test_tabs { wait }
import ./page_helpers { open_game }
import ./rules/helpers { finished, planned }

with test_tabs

test "finishing a supplier says which patterns it has put on sale" {
  tab = open_game(
    [finished(:sheep, 0, 0), Figure { ..planned(:wheel, 20, 0), stitched: 69 }],
    floss: [(:blue, 1)],
  )
  wait(1s)
  expect tab.is_visible("Now on sale: sheep.")
}
