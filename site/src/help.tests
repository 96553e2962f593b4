import test_tabs { css }
import ./page_helpers { choose, open_game }
import ./rules/helpers { planned }

with test_tabs

test "the keyboard alone can find out what a color is spun from" {
  tab = open_game([])
  tab.press("?")
  expect tab.is_visible("A wheel spins russet from wool, red dye and yellow dye.")
}

test "every tip that the focus can't reach is also in the help" {
  tab = open_game([planned(:sheep, 0, 0)])
  choose(tab, :poppy)
  tab.press("?")
  var unexplained = "[data-tip]:not(button, [tabindex='0'])"
  expect tab.count(css(unexplained)) > 0
  for text in tab.texts(css(".help li, .help p")) { unexplained.add(":not([data-tip=\"{text}\"])") }
  expect tab.count(css(unexplained)) == 0
}

test "the help explains ornaments, and what they cost" {
  tab = open_game([])
  tab.press("?")
  expect tab.texts(css(".help li")).any(
    text => text.starts_with("Lettering and borders")
      and text.contains("2 pennies a cross, or 10 in teal or gold")
  )
}

test "the help explains moving a figure" {
  tab = open_game([])
  tab.press("?")
  expect tab.texts(css(".help li")).any(text => text.starts_with("Move a queued figure for free."))
}
