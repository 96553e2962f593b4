import test_tabs { BrowserTab, css, wait }
import ./page_helpers { choose, open_game, placements, text_of }
import ./rules/figure { Placement }
import ./rules/plot { Square }

with test_tabs

// The part of the cloth that the frame shows, in squares, as the browser has laid it out.
data Sight { left: F64, top: F64, right: F64, bottom: F64 }

fn sight_of(tab: BrowserTab) -> Sight {
  frame = tab.bounding_box(css(".zoomable-frame"))
  cloth = tab.bounding_box(css("#cloth"))
  side = cloth.width / 96.0
  (left, top) = ((frame.x - cloth.x) / side, (frame.y - cloth.y) / side)
  Sight { left, top, right: left + frame.width / side, bottom: top + frame.height / side }
}

fn Sight.shows(self, placement: Placement) -> Bool {
  Square { column, row } = placement.plot().middle()
  @left < F64(column + 1) and F64(column) < @right and @top < F64(row + 1) and F64(row) < @bottom
}

fn zoom_in(tab: BrowserTab, times: Int) {
  for _ in 0..times { tab.click("Zoom in") }
}

// Drags the cloth with a finger, by these shares of the frame's width and height.
fn drag_cloth(tab: BrowserTab, across: F64, down: F64) {
  frame = css(".zoomable-frame")
  box = tab.bounding_box(frame)
  tab.finger_down(frame, box.width * (1.0 - across) / 2.0, box.height * (1.0 - down) / 2.0)
  tab.finger_move(frame, box.width * (1.0 + across) / 2.0, box.height * (1.0 + down) / 2.0)
  tab.finger_up()
  wait(1s)
}

test "a pattern that's picked on a zoomed phone is in view, and is bought where it shows" {
  tab = open_game([], pennies: 60)
  tab.resize(390, 800)
  zoom_in(tab, 1)
  choose(tab, :sheep)
  sight = sight_of(tab)
  tab.click("Stitch here")
  expect sight.shows(placements(tab)[0]) and sight_of(tab) == sight
}

test "a pattern stays in view through sixty presses of the right arrow" {
  set_time_limit(120s)
  tab = open_game([], pennies: 60)
  tab.resize(390, 800)
  zoom_in(tab, 2)

  // A test can't see where a held pattern is, so it learns where one starts by buying it.
  choose(tab, :sheep)
  tab.press("enter")
  var sheep = placements(tab)[0]
  tab.click("Unpick the sheep")
  choose(tab, :sheep)
  for _ in 0..60 {
    tab.press("right")
    sheep.left = min(sheep.left + 1, 82)
    expect sight_of(tab).shows(sheep)
  }

  tab.press("enter")
  expect placements(tab) == [sheep]
}

test "Enter brings back a pattern that's been dragged out of view, and only then buys it" {
  tab = open_game([], pennies: 60)
  zoom_in(tab, 2)
  choose(tab, :sheep)
  drag_cloth(tab, -0.9, 0.0)
  dragged = sight_of(tab)
  tab.press("enter")
  expect text_of(tab, "#purse") == "60 pennies" and placements(tab).is_empty()
  brought_back = sight_of(tab)
  tab.press("enter")
  expect text_of(tab, "#purse") == "50 pennies"
  expect brought_back.shows(placements(tab)[0]) and not dragged.shows(placements(tab)[0])
}
