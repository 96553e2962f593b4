import test_tabs { css, wait }
import ./page_helpers { choose, click_square, open_game, placements, point_at_square, text_of }
import ./rules/helpers { finished, planned }

with test_tabs

test "a pattern is paid for when it's put down, and a second click buys nothing more" {
  tab = open_game([], pennies: 60)
  choose(tab, :sheep)
  expect text_of(tab, "#purse") == "60 pennies"
  click_square(tab, 50, 30)
  click_square(tab, 20, 30)
  expect placements(tab) == [Placement { motif: :pattern(:sheep), left: 43, top: 25 }]
  expect text_of(tab, "#purse") == "50 pennies"
}

test "a pattern that would overlap stays in the hand, and can be put somewhere else" {
  tab = open_game([planned(:sheep, 43, 25)], pennies: 60)
  choose(tab, :poppy)
  click_square(tab, 59, 30)
  expect tab.is_visible("It would overlap another figure there.")
  expect text_of(tab, "#purse") == "60 pennies"
  click_square(tab, 60, 30)
  expect placements(tab).last() == Placement { motif: :pattern(:poppy), left: 57, top: 25 }
}

test "a pattern that's too dear or not on sale is refused, with the reason" {
  tab = open_game([finished(:cornflower, 0, 0)], pennies: 9)
  choose(tab, :sheep)
  click_square(tab, 50, 30)
  expect tab.is_visible("You're 1 penny short.")
  choose(tab, :beehive)
  click_square(tab, 50, 30)
  expect tab.is_visible(
    "First finish a sheep, a spinning wheel and a marigold, to supply its colors."
  )
  expect placements(tab).size == 1
}

test "choosing a card again puts it back" {
  tab = open_game([], pennies: 60)
  choose(tab, :sheep)
  choose(tab, :sheep)
  click_square(tab, 50, 30)
  expect placements(tab).is_empty()
}

test "the keys move a pattern from the first free place, stop at the edge, and put it down" {
  tab = open_game([planned(:sheep, 0, 0)], pennies: 60)
  tab.press_in(css("#card-poppy"), "enter")
  for key in ["up", "right", "right", "left", "shift+down", "down", "enter"] { tab.press(key) }
  expect placements(tab).last() == Placement { motif: :pattern(:poppy), left: 15, top: 6 }
}

test "on a zoomed cloth, a drag pans without buying, and a click lands on the square it's over" {
  tab = open_game([], pennies: 60)
  tab.click("Zoom in")
  wait(1s)
  choose(tab, :sheep)
  point_at_square(tab, 50, 30)
  tab.pointer_down()
  point_at_square(tab, 45, 28)
  point_at_square(tab, 40, 26)
  tab.pointer_up()
  expect placements(tab).is_empty()
  wait(1s)
  click_square(tab, 60, 35)
  expect placements(tab) == [Placement { motif: :pattern(:sheep), left: 53, top: 30 }]
}
