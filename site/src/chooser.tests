import test_tabs { BrowserTab, css, open_tab, wait }
import ./page_helpers {
  choose_color, open_game, open_on_touch_screen, placements, tap_square, text_of,
}
import ./rules/helpers { bordered, cloth_a, finished, lettered, planned_ornament }

with test_tabs

test "in a new game every color is locked" {
  tab = open_tab("/")
  tab.click("Lettering")
  expect tab.count(css(".colors .locked")) == 12
  expect text_of(tab, "#supply")
    == "Red is locked. It waits for a sheep, a spinning wheel and a poppy to be finished."
}

test "red waits for a poppy and can't be bought, whatever is on its spool" {
  tab = open_game(
    [finished(:sheep, 0, 0), finished(:wheel, 20, 0)],
    floss: [(:red, 29)],
    pennies: 500,
  )
  tab.click("Lettering")
  expect text_of(tab, ".colors label:not(.locked)") == "Cream | Brown"
  expect text_of(tab, "#supply") == "Red is locked. It waits for a poppy to be finished."
  tab.type("Your line", "THE")
  tab.click("Pick it up")
  tab.press("enter")
  expect text_of(tab, "#guide") == "First finish a poppy, to supply its color."
    and placements(tab).size == 2
}

test "teal and gold wait for a silk moth, and then cost 10 pennies a cross" {
  tab = open_game(cloth_a)
  tab.click("Lettering")
  expect tab.count(css(".colors .locked")) == 2
  for color in [Color.teal, :gold] {
    choose_color(tab, color)
    expect text_of(tab, "#supply")
      == "{color.label} is locked. It waits for a silk moth to be finished."
  }

  tab.close()
  later = open_game(cloth_a + [finished(:moth, 20, 42)])
  later.click("Lettering")
  later.type("Your line", "THE")
  choose_color(later, :gold)
  expect text_of(later, "#supply") == "Gold costs 10 pennies a cross."
  expect text_of(later, ".facts li") == "17 × 7 squares | 47 gold | 470 pennies"
}

fn tap_and_stitch(tab: BrowserTab, column: Int, row: Int) {
  expect not tab.overflows_horizontally(css("dialog"))
  tab.tap("Pick it up")
  wait(1s)
  tap_square(tab, column, row)
  tab.tap("Stitch here")
}

test "on the narrowest phone, both kinds of ornament are chosen and placed by touch" {
  set_time_limit(120s)
  tab = open_on_touch_screen(320, 640, cloth_a, pennies: 500)
  tab.tap("Lettering")
  tab.type("Your line", "the")
  tab.tap("Small")
  tap_and_stitch(tab, 50, 22)
  tab.tap("Border")
  tab.type("Length in squares", "96")
  tap_and_stitch(tab, 10, 59)
  expect placements(tab)[10..] == [
    planned_ornament(lettered("THE", :small, :red), 45, 20).placement,
    planned_ornament(bordered(:zigzag, 96, :across, :green), 0, 57).placement,
  ]
}
