import test_tabs { BrowserTab, css, wait }
import ./page_helpers {
  choose, click_square, hold_at, is_inside, open_cloth_a, open_game, open_on_touch_screen,
  open_paused, placements, point_at_square, saved_game, scroll_page, shows_guide, shows_plot,
  tap_square, text_of, window_of,
}
import ./rules/figure { Figure, Placement }
import ./rules/patterns { Pattern }
import ./rules/plot { whole_cloth }
import ./rules/helpers { bordered, cloth_a, finished, finished_ornament, planned }

with test_tabs

test "the guide leads from the sheep to the cornflower, and marks the card that it means" {
  tab = open_game([], pennies: 60)
  expect text_of(tab, "#guide").starts_with("Start with a sheep")
  expect text_of(tab, ".advised .name") == "Sheep"
  choose(tab, :sheep)
  click_square(tab, 50, 30)
  expect text_of(tab, "#guide").contains("Queue a cornflower next")
  expect text_of(tab, ".advised .name") == "Cornflower"
}

test "the guide says what a queued peacock takes, and then that it's finished" {
  almost = Figure { ..planned(:peacock, 0, 0), stitched: finished(:peacock, 0, 0).stitched - 3 }
  tab = open_game([finished(:moth, 40, 0), almost], floss: [(:gold, 3)], pennies: 500)
  expect text_of(tab, "#guide")
    == "The peacock is under way. Its teal takes silk and blue dye, and its gold takes silk and yellow dye."
  expect tab.count(css(".advised")) == 0
  wait(2s)
  tab.click("Keep stitching")
  expect text_of(tab, "#guide")
    == "The peacock is finished. Fill what's left with lettering and borders, or save your sampler as it is."
}

test "a player is warned before putting a hen near the fox" {
  suppliers = [
    finished(:sheep, 0, 0), finished(:wheel, 15, 0), finished(:poppy, 30, 0),
    finished(:marigold, 40, 0),
  ]
  tab = open_game(suppliers + [finished(:fox, 30, 20)], pennies: 60)
  choose(tab, :hen)
  point_at_square(tab, 66, 29)
  expect text_of(tab, "#guide") == "Frightened by a fox."
  point_at_square(tab, 50, 29)
  expect text_of(tab, "#guide") == "It would overlap another figure there."
  expect tab.is_disabled("Stitch here")
}

const no_room_for_both = "This leaves no room for both the peacock and the figures that it needs."

// What the guide says of a pattern that's held with its top left square here.
fn outlook_at(tab: BrowserTab, pattern: Pattern, left: Int, top: Int) -> Text {
  hold_at(tab, planned(pattern, left, top))
  text_of(tab, "#guide")
}

test "of several reasons to refuse, the guide gives the lock, then the price, then the overlap" {
  (pattern, pennies, reason): (Pattern, Size, Text) = each(
    (:hen, 5, "First finish a spinning wheel, a marigold and a poppy, to supply its colors."),
    (:cornflower, 5, "You're 1 penny short."),
    (:cornflower, 6, "It would overlap another figure there."),
  )
  tab = open_paused([finished(:sheep, 0, 0)], pennies: pennies)
  choose(tab, pattern)
  expect outlook_at(tab, pattern, 0, 0) == reason
}

test "the guide says that there's no room for an oak, or for that border" {
  vine = bordered(:vine, 60, :down, :green)
  tab = open_paused(List.filled_by(8, at => finished_ornament(vine, at * 12, 0)))
  choose(tab, :oak)
  expect text_of(tab, "#guide") == "This cloth has no room left for an oak."
  tab.click("Border")
  tab.type("Length in squares", "25")
  tab.click("Pick it up")
  expect text_of(tab, "#guide") == "This cloth has no room left for that zigzag border."
}

test "a player is warned once before the peacock and its moth are crowded out, and may go on" {
  tab = open_game(cloth_a, pennies: 500)
  choose(tab, :hen)
  expect outlook_at(tab, :hen, 0, 0).starts_with("Choose a place for the hen.")
  expect outlook_at(tab, :hen, 75, 42) == "This leaves no room for the peacock."
  expect outlook_at(tab, :hen, 25, 43) == no_room_for_both
  tab.press("enter")
  expect placements(tab).last() == planned(:hen, 25, 43).placement

  choose(tab, :hen)
  expect outlook_at(tab, :hen, 0, 0).starts_with("Choose a place for the hen.")
}

test "the last missing supplier isn't warned of where the peacock still fits" {
  tab = open_game(cloth_a, pennies: 500)
  choose(tab, :moth)
  expect outlook_at(tab, :moth, 20, 42).starts_with("Choose a place for the silk moth.")
}

test "a player is warned if the peacock and the moth would still fit, but not with the oak" {
  hens = [(12, 8), (26, 47), (24, 5), (84, 5), (0, 10), (0, 23), (64, 15), (53, 42)]
  figures = cloth_a.filter(figure => figure.pattern() != :oak)
    + hens.map(((left, top)) => finished(:hen, left, top))
  tab = open_game(figures, pennies: 500)
  choose(tab, :hen)
  expect outlook_at(tab, :hen, 85, 16) == no_room_for_both
}

test "a pattern that's put back costs nothing" {
  tab = open_game([], pennies: 60)
  choose(tab, :sheep)
  tab.click("Put back")
  click_square(tab, 50, 30)
  expect placements(tab).is_empty() and text_of(tab, "#purse") == "60 pennies"
}

test "a tap only moves the pattern, and the buttons mirror it and put it down" {
  tab = open_on_touch_screen(1280, 800, [], pennies: 60)
  tab.tap(css("#card-sheep"))
  tap_square(tab, 50, 30)
  expect placements(tab).is_empty()
  tab.tap("Mirror")
  tab.tap("Stitch here")
  expect placements(tab)
    == [Placement { motif: :pattern(:sheep), left: 43, top: 25, is_mirrored: true }]
}

test "a hen that took the peacock's room is moved out of it and mirrored, with an empty purse" {
  set_time_limit(120s)
  hen = Figure { ..planned(:hen, 75, 42), paid: 32, stitched: 12 }
  moved = Placement { motif: :pattern(:hen), left: 0, top: 0, is_mirrored: true }
  tab = open_paused(cloth_a + [hen])
  expect text_of(tab, "#card-peacock .price") == "No room"
  tab.click("Move the hen")
  expect text_of(tab, "#guide") == "This leaves no room for the peacock."
  expect outlook_at(tab, :hen, 25, 43) == no_room_for_both
  expect outlook_at(tab, :hen, 0, 0).starts_with("Choose a place for the hen.")
  expect text_of(tab, "#card-peacock .price") == "No room"
  tab.click("Mirror")
  tab.click("Move here")
  expect saved_game(tab).sampler.figures == cloth_a + [Figure { ..hen, placement: moved }]
  expect text_of(tab, "#card-peacock .price") == "Locked" and text_of(tab, "#purse") == "0 pennies"
}

test "a figure that's being moved gets the forecasts of a new copy on a cloth without it" {
  // Where it lies, the heart already helps the hen.
  tab = open_paused([finished(:hen, 0, 0), planned(:heart, 11, 0)])
  tab.click("Move the heart")
  expect text_of(tab, "#guide") == "Helps 1 neighbor."
  expect outlook_at(tab, :heart, 14, 0) == "Helps 1 neighbor."
  expect outlook_at(tab, :heart, 15, 0).starts_with("Choose a place for the heart.")
}

test "a figure can be moved on a cloth that has no room for another like it" {
  cottages = [finished(:cottage, 5, 21), finished(:cottage, 40, 21)]
  tab = open_paused(cottages[..] + [planned(:peacock, 65, 18)])
  expect text_of(tab, "#card-peacock .price") == "No room"
  tab.click("Move the peacock")
  expect outlook_at(tab, :peacock, 66, 20).starts_with("Choose a place for the peacock.")
  tab.click("Move here")
  expect placements(tab).last() == planned(:peacock, 66, 20).placement
}

test "in a short window, the hen and the peacock's warning are both on the screen before any click" {
  set_time_limit(120s)
  (width, height) = each((960, 500), (844, 340), (320, 320))
  tab = open_cloth_a()
  tab.resize(width, height)
  choose(tab, :hen)
  point_at_square(tab, 80, 47)
  expect text_of(tab, "#guide") == "This leaves no room for the peacock."
  window = window_of(width, height)
  expect shows_guide(tab, window) and shows_plot(tab, planned(:hen, 75, 42).plot(), window)
}

// The least window that's allowed, and the shortest on either side of each change of layout.
const short_windows: List<(Int, Int)> = [
  (320, 320), (639, 320), (640, 320), (991, 320), (992, 320), (1199, 320), (1200, 320), (1248, 320),
]

// On a bare cloth, the peacock's lock is the longest thing that the guide says.
test "however the page is scrolled, the whole guide shows for as long as any of the cloth does" {
  set_time_limit(120s)
  (width, height) = each(short_windows)
  window = window_of(width, height)
  tab = open_paused([])
  tab.resize(width, height)
  choose(tab, :peacock)
  scroll_page(tab, -1000.0)
  for _ in 0..8 {
    (guide, cloth) = (tab.bounding_box(css(".guide")), tab.bounding_box(css("#cloth")))
    if cloth.y + cloth.height > max(0.0, guide.y + guide.height) {
      expect shows_guide(tab, window)
      parts = tab.bounding_boxes(css("#guide span, .stand button"))
      for at, part in parts {
        expect is_inside(part, guide) and not parts[..at].any(other => other.overlaps(part))
      }
    }

    scroll_page(tab, 53.0)
  }
}

type Picking = by_card | by_chooser | by_move | by_mirror

test "however a figure comes to hand, the guide and every square are then on the screen together" {
  set_time_limit(120s)
  picking = each(Picking.all)
  tab = open_paused([planned(:heart, 45, 18)])
  for (width, height) in [(320, 320), (844, 340), (1200, 320)] {
    tab.resize(width, height)
    match picking {
      :by_card => choose(tab, :sheep)
      :by_chooser => for button in ["Border", "Pick it up"] { tab.click(button) }
      :by_move => tab.click("Move the heart")
      :by_mirror => {
        choose(tab, :sheep)
        scroll_page(tab, 150.0)
        tab.click("Mirror")
      }
    }

    window = window_of(width, height)
    expect shows_guide(tab, window) and shows_plot(tab, whole_cloth, window)
    tab.press("escape")
  }
}
