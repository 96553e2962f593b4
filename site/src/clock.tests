import test_tabs { wait }
import ./page_helpers { open_game, saved_game, text_of }
import ./rules/helpers { finished, planned }

with test_tabs

test "the needle stops while the game is paused, and its work outlasts a reload" {
  tab = open_game([planned(:sheep, 0, 0)], floss: [(:cream, 62)])
  wait(2s)
  tab.click("Pause")
  stitched = saved_game(tab).sampler.figures[0].stitched
  expect 10 <= stitched <= 12
  wait(5s)
  tab.reload()
  tab.click("Pause")
  expect saved_game(tab).sampler.figures[0].stitched == stitched
}

test "hurrying runs the game at three times the pace" {
  tab = open_game([finished(:hen, 0, 0)])
  tab.press("h")
  wait(4.3s)
  expect text_of(tab, "#purse") == "9 pennies"
}

test "the time that a page spends hidden isn't made up afterward" {
  tab = open_game([finished(:hen, 0, 0)])
  wait(1s)
  tab.hide()
  wait(60s)
  tab.show()
  wait(1s)
  expect text_of(tab, "#purse") == "0 pennies"
  wait(3s)
  expect text_of(tab, "#purse") == "3 pennies"
}
