import test_tabs { css, wait }
import ./page_helpers { choose, open_game, point_at_square, shows_cross, text_of }
import ./rules/helpers {
  bordered, finished, finished_ornament, lettered, planned, planned_ornament,
}

with test_tabs

test "pointing at a card tells what the pattern takes and gives" {
  tab = open_game([])
  tab.hover(css("#card-hen"))
  expect text_of(tab, "#standing") == "10 × 11 squares"
  expect text_of(tab, ".note li") == "37 cream | 11 brown | 7 yellow | 5 red"
  expect text_of(tab, "#purpose")
    == "Earns 3 pennies every 4 seconds. Twice as fast near a heart. Stops near a fox."
  expect text_of(tab, "#lock")
    == "First finish a sheep, a spinning wheel, a marigold and a poppy, to supply its colors."
  tab.hover(css("#card-fox"))
  expect text_of(tab, "#purpose")
    == "Earns 20 pennies every 4 seconds. Frightens any hen nearby. Twice as fast near a bramble."
  tab.hover(css("#card-sheepdog"))
  expect text_of(tab, "#purpose") == "Doubles the pace of any sheep nearby."
}

test "pointing at a figure tells how it's getting on" {
  tab = open_game([
    finished(:fox, 30, 20), finished(:hen, 61, 20), finished(:hen, 0, 0), finished(:heart, 12, 0),
    planned(:hen, 80, 40),
  ])
  for (column, row, standing) in [
    (40, 30, "alive and well"),
    (65, 25, "frightened by a fox"),
    (5, 5, "working twice as fast"),
    (85, 45, "not finished, so not alive yet"),
    (90, 5, ""),
  ] {
    point_at_square(tab, column, row)
    expect text_of(tab, "#standing") == standing
  }
}

test "a held hen is joined to a fox by a red line only while she's within its reach" {
  tab = open_game([finished(:fox, 30, 20)])
  choose(tab, :hen)
  point_at_square(tab, 66, 29)
  wait(300ms)
  expect shows_cross(tab, 66, 29, :red)
  point_at_square(tab, 67, 29)
  wait(300ms)
  expect not shows_cross(tab, 67, 29, :red)
}

test "the keys point at a figure by putting a pattern back over it" {
  tab = open_game([finished(:hen, 0, 0), finished(:heart, 10, 0)])
  tab.press_in(css("#card-heart"), "enter")
  for key in ["shift+left", "shift+left", "shift+left", "escape"] { tab.press(key) }
  expect text_of(tab, "#standing") == "working twice as fast"
}

test "pointing at an ornament tells its words or design, and doesn't call it alive" {
  tab = open_game([
    finished_ornament(lettered("THE", :large, :red), 0, 0),
    planned_ornament(bordered(:zigzag, 60, :down, :green), 93, 0),
  ])
  point_at_square(tab, 5, 5)
  expect text_of(tab, ".note h2, #standing, .note li") == "“THE” | finished | 47 red"
  point_at_square(tab, 94, 30)
  expect text_of(tab, ".note h2, #standing, .note li") == "Zigzag border | not finished | 60 green"
  expect text_of(tab, "#purpose")
    == "An ornament. It never comes alive, and makes no difference to its neighbors."
}
