import test_tabs { BrowserTab, css, wait }
import ./page_helpers { click_in_place, hold_at, open_cloth_a, placements, text_of }
import ./rules/helpers { bordered, planned_ornament }

with test_tabs

fn choose_zigzag(tab: BrowserTab, length: Str, direction: Str) {
  tab.click("Border")
  tab.type("Length in squares", length)
  tab.click(direction)
}

test "a zigzag is priced by its length, warned of like any pattern, and bought where it's held" {
  tab = open_cloth_a()
  choose_zigzag(tab, "60", "Down")
  expect text_of(tab, ".facts li") == "3 × 60 squares | 60 green | 120 pennies"
  tab.click("Pick it up")
  zigzag = bordered(:zigzag, 60, :down, :green)
  for (left, outlook) in [
    (84, "This leaves no room for the peacock."),
    (12, "It would overlap another figure there."),
    (93, "Choose a place for the zigzag border. Once finished, it stays for good."),
  ] {
    hold_at(tab, planned_ornament(zigzag, left, 0))
    expect text_of(tab, "#guide") == outlook and tab.is_disabled("Stitch here") == (left == 12)
  }

  click_in_place(tab)
  expect placements(tab).last() == planned_ornament(zigzag, 93, 0).placement
  expect text_of(tab, "#purse") == "380 pennies"
}

test "a length that's too short, too long or not a whole number is refused" {
  tab = open_cloth_a()
  choose_zigzag(tab, "4", "Down")
  for length in ["3", "61", "", "4.5", "-8", "99999999999999999999", "96"] {
    tab.type("Length in squares", length)
    expect text_of(tab, "#refused") == "A border going down is from 4 to 60 squares long."
    expect tab.is_disabled("Pick it up")
  }

  tab.click("Across")
  expect text_of(tab, ".facts li") == "96 × 3 squares | 96 green | 192 pennies"
  tab.type("Length in squares", "97")
  expect text_of(tab, "#refused") == "A border going across is from 4 to 96 squares long."
}

test "a border that's put back keeps its choices" {
  tab = open_cloth_a()
  choose_zigzag(tab, "8", "Down")
  tab.click("Battlement")
  tab.click("Red")
  tab.click("Pick it up")
  tab.press("escape")
  tab.click("Border")
  expect tab.attribute(css("#preview"), "aria-label") == "Battlement border"
  expect text_of(tab, ".facts li") == "3 × 8 squares | 16 red | 32 pennies"
}

test "a border that's been zoomed out of view is brought back before it's bought" {
  tab = open_cloth_a()
  choose_zigzag(tab, "96", "Across")
  tab.click("Pick it up")
  tab.click("Zoom in")
  tab.click("Stitch here")
  expect text_of(tab, "#purse") == "500 pennies"
  wait(1s)
  tab.click("Stitch here")
  expect text_of(tab, "#purse") == "308 pennies"
}
