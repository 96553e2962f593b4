import test_tabs { BrowserTab, css, wait }
import ./page_helpers {
  choose, choose_color, hold_at, open_cloth_a, open_game, placements, rows_shown, text_of,
}
import ./rules/helpers { cloth_a, lettered, planned, planned_ornament }

with test_tabs

fn shown(tab: BrowserTab) -> Text {
  "{tab.attribute(css("#preview"), "aria-label") else ""} | {text_of(tab, ".facts li")}"
}

test "a line is typed key by key, bought unmirrored, and stitched as it was shown" {
  set_time_limit(120s)
  tab = open_cloth_a(floss: [(:red, 47)])
  tab.click("Lettering")
  for key in ["space", "t", "h", "e", "space"] { tab.press(key) }
  expect tab.attribute(css("header [aria-pressed]"), "aria-pressed") == "false"
  expect shown(tab) == "“THE” | 17 × 7 squares | 47 red | 94 pennies"
  expect text_of(tab, "#room") == "The cloth has room for it."
  tab.click("Small")
  expect shown(tab) == "“THE” | 11 × 5 squares | 29 red | 58 pennies"
  tab.click("Large")
  tab.click("Pick it up")
  expect tab.is_focused(css("#cloth")) and not tab.is_visible("Mirror")
  for key in ["m", "enter"] { tab.press(key) }
  the = planned_ornament(lettered("THE", :large, :red), 0, 0)
  expect placements(tab).last() == the.placement
  expect text_of(tab, "#purse") == "406 pennies" and text_of(tab, "#card-hen .price") == "32"
  tab.click("Lettering")
  expect shown(tab) == "“THE” | 17 × 7 squares | 47 red | 94 pennies"
  tab.click("Close")

  tab.click("Resume")
  wait(10s)
  tab.reload()
  wait(500ms)
  expect rows_shown(tab, the.plot(), :red) == [
    "#####.#...#.#####",
    "..#...#...#.#....",
    "..#...#...#.#....",
    "..#...#####.#####",
    "..#...#...#.#....",
    "..#...#...#.#....",
    "..#...#...#.#####",
  ]
}

test "no key sets off a shortcut while an ornament is chosen, wherever the focus is" {
  tab = open_game([])
  tab.click("Lettering")
  for key in ["p", "h", "m", "?"] {
    for target in ["Your line", "Small", "Close"] { tab.press_in(target, key) }
  }

  expect tab.value("Your line") == "phm?"
  tab.press("escape")
  expect tab.is_visible("Pause") and tab.count(css("[aria-pressed=true], dialog")) == 0
}

test "a line that can't be stitched is refused with the reason, and can't be picked up" {
  tab = open_cloth_a()
  tab.click("Lettering")
  rule = "A line may have A to Z, digits, spaces and . , ' - & ! ?"
  for (line, why) in [
    ("café #1", "“é” can't be stitched. {rule}"),
    ("A\u{a0}B", "The unseen character U+00A0 can't be stitched. {rule}"),
    ("   ", "Type something to stitch. {rule}"),
    ("ABCDEFGHIJKLMNOPQ", "That's 17 characters, and a line of large ones has 16 at most."),
  ] {
    tab.type("Your line", line)
    tab.press("enter")
    expect text_of(tab, "#refused") == why and tab.value("Your line") == line
    expect tab.is_disabled("Pick it up") and tab.count(css("#preview")) == 0
  }

  tab.click("Small")
  expect shown(tab).starts_with("“ABCDEFGHIJKLMNOPQ” | 67 × 5 squares")
  tab.click("Large")
  tab.type("Your line", "it’s")
  expect shown(tab).starts_with("“IT'S” | 23 × 7 squares")
  tab.type("Your line", "Home sweet home")
  expect shown(tab).starts_with("“HOME SWEET HOME” | 89 × 7 squares")
  expect text_of(tab, "#room") == "The cloth has no room for it."
  tab.click("Pick it up")
  expect text_of(tab, "#guide") == "This cloth has no room left for that lettering."
}

test "the preview has a square for each cross, in the chosen color" {
  tab = open_cloth_a()
  tab.click("Lettering")
  tab.type("Your line", "-.")
  tab.click("Small")
  choose_color(tab, :blue)
  expect tab.attribute(css("#preview svg"), "viewBox") == "0 0 7 5"
  expect tab.attribute(css("#preview path"), "fill") == "#3563b8"
  expect tab.attribute(css("#preview path"), "d")
    == "M0 2h1v1h-1zM1 2h1v1h-1zM2 2h1v1h-1zM5 4h1v1h-1z"
}

test "lettering that's put back costs nothing, and its choices are still there to change" {
  tab = open_cloth_a()
  tab.click("Lettering")
  tab.type("Your line", "the")
  tab.click("Small")
  choose_color(tab, :blue)
  tab.click("Pick it up")
  tab.click("Put back")
  tab.click("Lettering")
  expect shown(tab) == "“THE” | 11 × 5 squares | 29 blue | 58 pennies"
  expect tab.value("Your line") == "the" and tab.is_checked("Small") and tab.is_checked("Blue")
  tab.type("Your line", "he")
  tab.press("enter")
  expect text_of(tab, ".note h2") == "“HE”" and text_of(tab, "#purse") == "500 pennies"
}

test "a double click on Pick it up buys nothing on the cloth behind it" {
  tab = open_game(cloth_a[..4], pennies: 500)
  tab.resize(1800, 1200)
  tab.click("Lettering")
  tab.type("Your line", "I")
  choose_color(tab, :blue)
  expect tab.bounding_box("Pick it up").y + 50.0 < tab.bounding_box(css(".basket")).y
  tab.double_click("Pick it up")
  expect tab.is_visible("Put back") and placements(tab).size == 4
}

test "lettering is warned of if it crowds out the peacock's suppliers, and then keeps its room" {
  tab = open_cloth_a()
  tab.click("Lettering")
  tab.type("Your line", "THE")
  tab.click("Pick it up")
  hold_at(tab, planned_ornament(lettered("THE", :large, :red), 22, 44))
  expect text_of(tab, "#guide")
    == "This leaves no room for both the peacock and the figures that it needs."
  tab.press("enter")
  choose(tab, :hen)
  hold_at(tab, planned(:hen, 30, 44))
  tab.press("enter")
  expect text_of(tab, "#guide") == "It would overlap another figure there."
    and placements(tab).size == 11
}
