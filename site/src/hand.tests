import test_tabs { css, wait }
import ./page_helpers {
  choose, click_square, hold_at, open_game, open_paused, placements, point_at_square, rows_shown,
  saved_game, text_of,
}
import ./rules/figure { Figure }
import ./rules/helpers { cloth_a, finished, game_of, lettered, planned, queued }
import ./rules/plot { Plot }

with test_tabs

test "a pattern is paid for when it's put down, and a second click buys nothing more" {
  tab = open_game([], pennies: 60)
  choose(tab, :sheep)
  expect text_of(tab, "#purse") == "60 pennies"
  click_square(tab, 50, 30)
  click_square(tab, 20, 30)
  expect placements(tab) == [Placement { motif: :pattern(:sheep), left: 43, top: 25 }]
  expect text_of(tab, "#purse") == "50 pennies"
}

test "a pattern that would overlap stays in the hand, and can be put somewhere else" {
  tab = open_game([planned(:sheep, 43, 25)], pennies: 60)
  choose(tab, :poppy)
  click_square(tab, 59, 30)
  expect tab.is_visible("It would overlap another figure there.")
  expect text_of(tab, "#purse") == "60 pennies"
  click_square(tab, 60, 30)
  expect placements(tab).last() == Placement { motif: :pattern(:poppy), left: 57, top: 25 }
}

test "a pattern that's too dear or not on sale is refused, with the reason" {
  tab = open_game([finished(:cornflower, 0, 0)], pennies: 9)
  choose(tab, :sheep)
  click_square(tab, 50, 30)
  expect tab.is_visible("You're 1 penny short.")
  choose(tab, :beehive)
  click_square(tab, 50, 30)
  expect tab.is_visible(
    "First finish a sheep, a spinning wheel and a marigold, to supply its colors."
  )
  expect placements(tab).size == 1
}

test "choosing a card again puts it back" {
  tab = open_game([], pennies: 60)
  choose(tab, :sheep)
  choose(tab, :sheep)
  click_square(tab, 50, 30)
  expect placements(tab).is_empty()
}

test "the keys move a pattern from the first free place, stop at the edge, and put it down" {
  tab = open_game([planned(:sheep, 0, 0)], pennies: 60)
  tab.press_in(css("#card-poppy"), "enter")
  for key in ["up", "right", "right", "left", "shift+down", "down", "enter"] { tab.press(key) }
  expect placements(tab).last() == Placement { motif: :pattern(:poppy), left: 15, top: 6 }
}

test "on a zoomed cloth, a drag pans without buying, and a click lands on the square it's over" {
  tab = open_game([], pennies: 60)
  tab.click("Zoom in")
  wait(1s)
  choose(tab, :sheep)
  point_at_square(tab, 50, 30)
  tab.pointer_down()
  point_at_square(tab, 45, 28)
  point_at_square(tab, 40, 26)
  tab.pointer_up()
  expect placements(tab).is_empty()
  wait(1s)
  click_square(tab, 60, 35)
  expect placements(tab) == [Placement { motif: :pattern(:sheep), left: 53, top: 30 }]
}

fn red_the(left: Int, top: Int, stitched: Size) -> Figure {
  Figure { ..queued(lettered("THE", :large, :red), left, top), paid: 94, stitched }
}

const move_the = "Move the lettering “THE”"
const heart = planned(:heart, 45, 18)

test "lettering is moved a square by the keys, unmirrored, and nothing else changes" {
  set_time_limit(120s)
  tab = open_paused(cloth_a + [red_the(0, 0, 11), heart], floss: [(:blue, 3)], pennies: 7)
  before = saved_game(tab)
  tab.click(move_the)
  expect tab.is_visible("Move here") and not tab.is_visible("Stitch here")
  expect not tab.is_visible("Mirror")
  for key in ["m", "right", "enter"] { tab.press(key) }
  expect not tab.is_visible("Put back")
  wait(500ms)
  expect rows_shown(tab, Plot { left: 0, top: 0, width: 7, height: 7 }, :red)
    == [".#####.", "...#...", "...#...", "...#...", "...#...", "...#...", "...#..."]
  expect text_of(tab, ".queue b") == "“THE” | Heart" and text_of(tab, ".count") == "11/47 | 0/27"

  tab.reload()
  kept = saved_game(tab)
  expect kept.sampler == game_of(cloth_a + [red_the(1, 0, 11), heart], floss: [(:blue, 3)]).sampler
  expect kept.pantry == before.pantry
}

test "a figure can't be moved onto a finished one or a queued one" {
  figures = cloth_a + [red_the(1, 0, 11), heart]
  tab = open_paused(figures)
  tab.click(move_the)
  for (left, top) in [(12, 8), (40, 18)] {
    hold_at(tab, red_the(left, top, 11))
    expect text_of(tab, "#guide") == "It would overlap another figure there."
    expect tab.is_disabled("Move here")
    tab.press("enter")
  }

  tab.press("escape")
  expect not tab.is_visible("Put back") and saved_game(tab).sampler.figures == figures
}

test "a click moves a figure that's neither on sale nor affordable, and a second does nothing" {
  tab = open_paused([heart])
  tab.click("Move the heart")
  click_square(tab, 43, 33)
  click_square(tab, 20, 30)
  expect placements(tab) == [planned(:heart, 40, 30).placement]
}

test "Move starts from the figure's own place and facing, each time that it's pressed" {
  hen = planned(:hen, 30, 20)
  mirrored = Figure { ..hen, placement: Placement { ..hen.placement, is_mirrored: true } }
  tab = open_paused([mirrored])
  tab.press_in("Move the hen", "enter")
  for key in ["m", "shift+down"] { tab.press(key) }
  tab.press_in("Move the hen", "enter")
  for key in ["left", "enter"] { tab.press(key) }
  expect placements(tab) == [Placement { ..mirrored.placement, left: 29 }]
}

test "a figure stays where it was if it's put back, or something else is picked up" {
  figures: List<Figure> = [heart, planned(:poppy, 0, 0)]
  tab = open_paused(figures)
  tab.click("Move the heart")
  point_at_square(tab, 20, 40)
  other = each("Put back", "Move the poppy", "Lettering", css("#card-sheep"))
  tab.click(other)
  expect tab.is_visible("Move here") == (other == "Move the poppy")
  expect saved_game(tab).sampler.figures == figures
}

test "while a figure is being moved, its own card picks up a new copy" {
  tab = open_paused(cloth_a + [heart], pennies: 30)
  tab.click("Move the heart")
  expect tab.attribute(css("#card-heart"), "aria-pressed") == "false"
  choose(tab, :heart)
  tab.click("Stitch here")
  expect placements(tab)[10..] == [heart.placement, planned(:heart, 0, 0).placement]
  expect text_of(tab, "#purse") == "0 pennies"
}

test "Move takes the place of a pattern that's in hand, and buys nothing" {
  tab = open_paused([heart], pennies: 60)
  choose(tab, :sheep)
  tab.click("Move the heart")
  click_square(tab, 43, 33)
  expect placements(tab) == [planned(:heart, 40, 30).placement]
  expect text_of(tab, "#purse") == "60 pennies"
}
