import test_tabs { css, wait }
import ./page_helpers {
  choose, click_square, hold_at, open_another_tab, open_game, open_paused, placements,
  point_at_square, rows_shown, save_elsewhere, saved_game, text_of,
}
import ./rules/figure { Figure }
import ./rules/helpers {
  bordered, cloth_a, finished, finished_ornament, game_of, lettered, planned, planned_ornament,
}
import ./rules/plot { Plot }

with test_tabs

test "a pattern is paid for when it's put down, and a second click buys nothing more" {
  tab = open_game([], pennies: 60)
  choose(tab, :sheep)
  expect text_of(tab, "#purse") == "60 pennies"
  click_square(tab, 50, 30)
  click_square(tab, 20, 30)
  expect placements(tab) == [Placement { motif: :pattern(:sheep), left: 43, top: 25 }]
  expect text_of(tab, "#purse") == "50 pennies"
}

test "a pattern that would overlap stays in the hand, and can be put somewhere else" {
  tab = open_game([planned(:sheep, 43, 25)], pennies: 60)
  choose(tab, :poppy)
  click_square(tab, 59, 30)
  expect tab.is_visible("It would overlap another figure there.")
  expect text_of(tab, "#purse") == "60 pennies"
  click_square(tab, 60, 30)
  expect placements(tab).last() == Placement { motif: :pattern(:poppy), left: 57, top: 25 }
}

test "a pattern that's too dear or not on sale is refused, with the reason" {
  tab = open_game([finished(:cornflower, 0, 0)], pennies: 9)
  choose(tab, :sheep)
  click_square(tab, 50, 30)
  expect tab.is_visible("You're 1 penny short.")
  choose(tab, :beehive)
  click_square(tab, 50, 30)
  expect tab.is_visible(
    "First finish a sheep, a spinning wheel and a marigold, to supply its colors."
  )
  expect placements(tab).size == 1
}

test "choosing a card again puts it back" {
  tab = open_game([], pennies: 60)
  choose(tab, :sheep)
  choose(tab, :sheep)
  click_square(tab, 50, 30)
  expect placements(tab).is_empty()
}

test "the keys move a pattern from the first free place, stop at the edge, and put it down" {
  tab = open_game([planned(:sheep, 0, 0)], pennies: 60)
  tab.press_in(css("#card-poppy"), "enter")
  for key in ["up", "right", "right", "left", "shift+down", "down", "enter"] { tab.press(key) }
  expect placements(tab).last() == Placement { motif: :pattern(:poppy), left: 15, top: 6 }
}

test "on a zoomed cloth, a drag pans without buying, and a click lands on the square it's over" {
  tab = open_game([], pennies: 60)
  tab.click("Zoom in")
  wait(1s)
  choose(tab, :sheep)
  point_at_square(tab, 50, 30)
  tab.pointer_down()
  point_at_square(tab, 45, 28)
  point_at_square(tab, 40, 26)
  tab.pointer_up()
  expect placements(tab).is_empty()
  wait(1s)
  click_square(tab, 60, 35)
  expect placements(tab) == [Placement { motif: :pattern(:sheep), left: 53, top: 30 }]
}

fn red_the(left: Int, top: Int, stitched: Size) -> Figure {
  Figure { ..planned_ornament(lettered("THE", :large, :red), left, top), paid: 94, stitched }
}

const move_the = "Move the lettering “THE”"
const heart = planned(:heart, 45, 18)

test "lettering is moved a square by the keys, unmirrored, and nothing else changes" {
  set_time_limit(120s)
  tab = open_paused(cloth_a + [red_the(0, 0, 11), heart], floss: [(:blue, 3)], pennies: 7)
  before = saved_game(tab)
  tab.click(move_the)
  expect tab.is_visible("Move here") and not tab.is_visible("Stitch here")
  expect not tab.is_visible("Mirror")
  for key in ["m", "right", "enter"] { tab.press(key) }
  expect not tab.is_visible("Put back")
  wait(500ms)
  expect rows_shown(tab, Plot { left: 0, top: 0, width: 7, height: 7 }, :red)
    == [".#####.", "...#...", "...#...", "...#...", "...#...", "...#...", "...#..."]
  expect text_of(tab, ".queue b") == "“THE” | Heart" and text_of(tab, ".count") == "11/47 | 0/27"

  tab.reload()
  kept = saved_game(tab)
  expect kept.sampler == game_of(cloth_a + [red_the(1, 0, 11), heart], floss: [(:blue, 3)]).sampler
  expect kept.pantry == before.pantry
}

test "a figure can't be moved onto a finished one or a queued one" {
  figures = cloth_a + [red_the(1, 0, 11), heart]
  tab = open_paused(figures)
  tab.click(move_the)
  for (left, top) in [(12, 8), (40, 18)] {
    hold_at(tab, red_the(left, top, 11))
    expect text_of(tab, "#guide") == "It would overlap another figure there."
    expect tab.is_disabled("Move here")
    tab.press("enter")
  }

  tab.press("escape")
  expect not tab.is_visible("Put back") and saved_game(tab).sampler.figures == figures
}

test "a click moves a figure that's neither on sale nor affordable, and a second does nothing" {
  tab = open_paused([heart])
  tab.click("Move the heart")
  click_square(tab, 43, 33)
  click_square(tab, 20, 30)
  expect placements(tab) == [planned(:heart, 40, 30).placement]
}

test "Move starts from the figure's own place and facing, each time that it's pressed" {
  hen = planned(:hen, 30, 20)
  mirrored = Figure { ..hen, placement: Placement { ..hen.placement, is_mirrored: true } }
  tab = open_paused([mirrored])
  tab.press_in("Move the hen", "enter")
  for key in ["m", "shift+down"] { tab.press(key) }
  tab.press_in("Move the hen", "enter")
  for key in ["left", "enter"] { tab.press(key) }
  expect placements(tab) == [Placement { ..mirrored.placement, left: 29 }]
}

test "a figure stays where it was if it's put back, or something else is picked up" {
  figures: List<Figure> = [heart, planned(:poppy, 0, 0)]
  tab = open_paused(figures)
  tab.click("Move the heart")
  point_at_square(tab, 20, 40)
  other = each("Put back", "Move the poppy", "Lettering", css("#card-sheep"))
  tab.click(other)
  expect tab.is_visible("Move here") == (other == "Move the poppy")
  expect saved_game(tab).sampler.figures == figures
}

test "while a figure is being moved, its own card picks up a new copy" {
  tab = open_paused(cloth_a + [heart], pennies: 30)
  tab.click("Move the heart")
  expect tab.attribute(css("#card-heart"), "aria-pressed") == "false"
  choose(tab, :heart)
  tab.click("Stitch here")
  expect placements(tab)[10..] == [heart.placement, planned(:heart, 0, 0).placement]
  expect text_of(tab, "#purse") == "0 pennies"
}

test "Move takes the place of a pattern that's in hand, and buys nothing" {
  tab = open_paused([heart], pennies: 60)
  choose(tab, :sheep)
  tab.click("Move the heart")
  click_square(tab, 43, 33)
  expect placements(tab) == [planned(:heart, 40, 30).placement]
  expect text_of(tab, "#purse") == "60 pennies"
}

test "a held figure is stitched at its old place, and takes those crosses along" {
  set_time_limit(120s)
  tab = open_paused(cloth_a + [red_the(0, 0, 0)], floss: [(:red, 100)])
  tab.click(move_the)
  hold_at(tab, red_the(45, 18, 0))
  tab.press("p")
  wait(2s)
  tab.press("p")
  expect saved_game(tab).ticks == 40
  expect saved_game(tab).sampler.figures.last() == red_the(0, 0, 12)
  tab.press("enter")
  expect saved_game(tab).sampler.figures.last() == red_the(45, 18, 12)
  tab.press("p")
  wait(250ms)
  tab.press("p")
  expect saved_game(tab).sampler.figures.last() == red_the(45, 18, 13)
}

test "a figure that's finished in the hand stays at its old place, and no copy is bought" {
  almost = Figure { ..heart, stitched: 26 }
  tab = open_paused(cloth_a + [almost], floss: [(:red, 1)], pennies: 500)
  tab.click("Move the heart")
  point_at_square(tab, 3, 3)
  tab.press("p")
  wait(750ms)
  expect tab.is_visible("The heart is finished, so it stays where it is.")
  expect not tab.is_visible("Put back")
  tab.press("enter")
  click_square(tab, 3, 3)
  expect saved_game(tab).sampler.figures == cloth_a + [finished(:heart, 45, 18)]
}

test "an ornament that's finished in the hand stays too, and is named by its kind" {
  (ornament, stitched, button, told) = each(
    (
      lettered("THE", :small, :red),
      28,
      move_the,
      "The lettering is finished, so it stays where it is.",
    ),
    (
      bordered(:vine, 9, :across, :red),
      14,
      "Move the vine border",
      "The vine border is finished, so it stays where it is.",
    ),
  )
  tab = open_paused([Figure { ..planned_ornament(ornament, 45, 20), stitched }], floss: [(:red, 1)])
  tab.click(button)
  point_at_square(tab, 20, 40)
  tab.press("p")
  wait(750ms)
  expect tab.is_visible(told) and not tab.is_visible("Put back")
  expect saved_game(tab).sampler.figures == [finished_ornament(ornament, 45, 20)]
}

test "unpicking the held figure empties the hand, and gives back what it had before any move" {
  hen = Figure { ..planned(:hen, 75, 42), paid: 32, stitched: 12 }
  tab = open_paused(cloth_a + [hen])
  tab.click("Move the hen")
  hold_at(tab, planned(:hen, 0, 0))
  for key in ["m", "enter"] { tab.press(key) }
  tab.click("Move the hen")
  expect tab.is_visible("Put back")
  tab.click("Unpick the hen")
  expect not tab.is_visible("Put back") and saved_game(tab).sampler.figures == cloth_a
  expect text_of(tab, "#purse") == "32 pennies" and text_of(tab, "#spool-cream b") == "12"
  expect not tab.screen().contains("is finished")
}

test "the hand keeps its own figure when a like one before it is unpicked or finished" {
  tab = open_paused(
    [planned(:heart, 0, 0), Figure { ..planned(:heart, 20, 0), stitched: 26 }, heart],
    floss: [(:red, 1)],
  )
  tab.click(css(".queue li:last-child .move"))
  tab.click(css(".queue li:first-child .unpick"))
  tab.click("Resume")
  wait(1s)
  click_square(tab, 43, 33)
  expect saved_game(tab).sampler.figures == [finished(:heart, 20, 0), planned(:heart, 40, 30)]
}

test "when two tabs hold one figure, the first to put it down moves it and empties the other hand" {
  set_time_limit(120s)
  first = open_paused([heart])
  first.click("Move the heart")
  second = open_another_tab()
  second.click("Move the heart")
  wait(1500ms)
  expect first.is_visible("Move here")
  click_square(first, 43, 33)
  wait(500ms)
  expect not second.is_visible("Put back") and second.is_visible("Resume")
  click_square(second, 3, 3)
  expect placements(second) == [planned(:heart, 40, 30).placement]

  // It doesn't come back to that hand when it comes back to its old place.
  first.click("Move the heart")
  click_square(first, 48, 21)
  wait(500ms)
  expect placements(second) == [heart.placement] and not second.is_visible("Put back")
}

test "a tab that has missed a figure's last stitch in another can't move it" {
  tab = open_paused([heart])
  tab.click("Move the heart")
  save_elsewhere(tab, game_of([finished(:heart, 45, 18)]), is_heard: false)
  click_square(tab, 43, 33)
  expect saved_game(tab).sampler.figures == [finished(:heart, 45, 18)]
  expect tab.is_visible("The cloth, with 1 finished figure") and not tab.is_visible("Put back")
}
