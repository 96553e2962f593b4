import test_tabs { open_tab, wait }
import ./page_helpers { open_game, text_of }
import ./rules/helpers { finished, planned }

with test_tabs

test "a new basket has the starters' floss, and no goods" {
  tab = open_tab("/")
  expect text_of(tab, ".spools b") == "88 | 79 | 34 | 42 | 31 | 29 | 0 | 0 | 0 | 0 | 0 | 0"
  expect text_of(tab, ".goods b") == "0 | 0 | 0 | 0 | 0 | 0 | 0"
  expect text_of(tab, ".short") == ""
}

test "spools go down as the needle works, and say what the queue still lacks" {
  // A heart takes 1 cream and 26 red.
  tab = open_game([planned(:heart, 0, 0), planned(:heart, 10, 0)], floss: [(:cream, 5), (:red, 4)])
  wait(2s)
  expect text_of(tab, "#spool-cream b") == "3" and text_of(tab, "#spool-red b") == "0"
  expect text_of(tab, ".short") == "48 short" and text_of(tab, "#spool-red .short") == "48 short"
}

test "what the figures give shows in the basket and the purse" {
  tab = open_game([finished(:sheep, 0, 0), finished(:poppy, 20, 0), finished(:hen, 40, 0)])
  wait(12.3s)
  expect text_of(tab, "#shelf-wool b") == "3" and text_of(tab, "#shelf-red_dye b") == "2"
  expect text_of(tab, "#purse") == "9 pennies"
}
