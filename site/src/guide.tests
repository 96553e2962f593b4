import test_tabs { css, open_blank_tab, wait }
import ./page_helpers {
  choose, click_square, middle_of, open_game, placements, point_at_square, text_of,
}
import ./rules/figure { Figure }
import ./rules/helpers { finished, planned }

with test_tabs

test "the guide leads from the sheep to the cornflower, and marks the card that it means" {
  tab = open_game([], pennies: 60)
  expect text_of(tab, "#guide").starts_with("Start with a sheep")
  expect text_of(tab, ".advised .name") == "Sheep"
  choose(tab, :sheep)
  click_square(tab, 50, 30)
  expect text_of(tab, "#guide").contains("Queue a cornflower next")
  expect text_of(tab, ".advised .name") == "Cornflower"
}

test "the guide says what a queued peacock takes, and then that it's finished" {
  almost = Figure { ..planned(:peacock, 0, 0), stitched: finished(:peacock, 0, 0).stitched - 3 }
  tab = open_game([finished(:moth, 40, 0), almost], floss: [(:gold, 3)], pennies: 500)
  expect text_of(tab, "#guide")
    == "The peacock is under way. Its teal takes silk and blue dye, and its gold takes silk and yellow dye."
  expect tab.count(css(".advised")) == 0
  wait(2s)
  tab.click("Keep stitching")
  expect text_of(tab, "#guide")
    == "The peacock is finished. Fill what's left of the cloth, or save your sampler as it is."
}

test "a player is warned before putting a hen near the fox" {
  suppliers = [
    finished(:sheep, 0, 0), finished(:wheel, 15, 0), finished(:poppy, 30, 0),
    finished(:marigold, 40, 0),
  ]
  tab = open_game(suppliers + [finished(:fox, 30, 20)], pennies: 60)
  choose(tab, :hen)
  point_at_square(tab, 66, 29)
  expect text_of(tab, "#guide") == "Frightened by a fox."
  point_at_square(tab, 50, 29)
  expect text_of(tab, "#guide") == "It would overlap another figure there."
  expect tab.is_disabled("Stitch here")
}

test "a pattern that's put back costs nothing" {
  tab = open_game([], pennies: 60)
  choose(tab, :sheep)
  tab.click("Put back")
  click_square(tab, 50, 30)
  expect placements(tab).is_empty() and text_of(tab, "#purse") == "60 pennies"
}

test "a tap only moves the pattern, and the buttons mirror it and put it down" {
  tab = open_blank_tab()
  tab.add_touch_screen()
  tab.set_frame_rate(4)
  tab.visit("/")
  tab.tap(css("#card-sheep"))
  (x, y) = middle_of(tab, 50, 30)
  tab.finger_down(css("#cloth"), x, y)
  tab.finger_up()
  wait(1s)
  expect placements(tab).is_empty()
  tab.tap("Mirror")
  tab.tap("Stitch here")
  expect placements(tab) == [Placement { pattern: :sheep, left: 43, top: 25, is_mirrored: true }]
}
