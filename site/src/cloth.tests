import test_tabs { BrowserTab, css, wait }
import ./page_helpers { middle_of, open_game, shows_cross }
import ./rules/figure { Figure, Placement }
import ./rules/helpers { finished, planned }

with test_tabs

test "the cloth shows the crosses that have been made, and no others" {
  // A poppy's 4 brown crosses come first, and then its stem from the top down.
  tab = open_game([Figure { ..planned(:poppy, 10, 20), stitched: 5 }, finished(:cottage, 40, 10)])
  expect shows_cross(tab, 13, 22, :brown) and shows_cross(tab, 13, 26, :green)
  expect not shows_cross(tab, 16, 26, :green) and not shows_cross(tab, 10, 21, :red)
  expect shows_cross(tab, 40, 17, :red) and shows_cross(tab, 49, 21, :blue)
}

test "a mirrored figure faces the other way" {
  cottage = finished(:cottage, 40, 10)
  tab = open_game([
    Figure { ..cottage, placement: Placement { ..cottage.placement, is_mirrored: true } },
  ])
  expect shows_cross(tab, 46, 12, :brown) and not shows_cross(tab, 54, 12, :brown)
}

// Whether the end of a spoke changes in a second, for a wheel whose corner is at (40, 20).
fn does_wheel_turn(tab: BrowserTab) -> Bool {
  (x, y) = middle_of(tab, 44, 21)
  var seen = Set<(Int, Int, Int)>()
  for _ in 0..4 {
    wait(250ms)
    color = tab.color_at(css("#cloth"), x, y)
    seen.add((color.r, color.g, color.b))
  }

  seen.size > 1
}

test "a finished figure moves, except in a pause or for someone who asks for less motion" {
  tab = open_game([finished(:wheel, 40, 20)])
  expect does_wheel_turn(tab)
  tab.click("Pause")
  expect not does_wheel_turn(tab)
  tab.click("Resume")
  tab.set_reduced_motion(true)
  expect not does_wheel_turn(tab)
}

test "a figure that lacks one stitch doesn't move" {
  expect not does_wheel_turn(open_game([Figure { ..planned(:wheel, 40, 20), stitched: 69 }]))
}
