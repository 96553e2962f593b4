import test_tabs
import ./page_helpers { open_game, shows_cross }
import ./rules/figure { Figure, Placement }
import ./rules/helpers { finished, planned }

with test_tabs

test "the cloth shows the crosses that have been made, and no others" {
  // A poppy's 4 brown crosses come first, and then its stem from the top down.
  tab = open_game([Figure { ..planned(:poppy, 10, 20), stitched: 5 }, finished(:cottage, 40, 10)])
  expect shows_cross(tab, 13, 22, :brown) and shows_cross(tab, 13, 26, :green)
  expect not shows_cross(tab, 16, 26, :green) and not shows_cross(tab, 10, 21, :red)
  expect shows_cross(tab, 40, 17, :red) and shows_cross(tab, 49, 21, :blue)
}

test "a mirrored figure faces the other way" {
  cottage = finished(:cottage, 40, 10)
  tab = open_game([
    Figure { ..cottage, placement: Placement { ..cottage.placement, is_mirrored: true } },
  ])
  expect shows_cross(tab, 46, 12, :brown) and not shows_cross(tab, 54, 12, :brown)
}
