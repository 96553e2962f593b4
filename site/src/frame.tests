import test_tabs { BrowserTab, css, wait }
import ./page_helpers { choose, open_game, placements, text_of }
import ./rules/figure { Placement }
import ./rules/patterns { starters }
import ./rules/plot { Square }

with test_tabs

// The part of the cloth that the frame shows, in squares, as the browser has laid it out.
data Sight { left: F64, top: F64, right: F64, bottom: F64 }

fn sight_of(tab: BrowserTab) -> Sight {
  frame = tab.bounding_box(css(".zoomable-frame"))
  cloth = tab.bounding_box(css("#cloth"))
  side = cloth.width / 96.0
  (left, top) = ((frame.x - cloth.x) / side, (frame.y - cloth.y) / side)
  Sight { left, top, right: left + frame.width / side, bottom: top + frame.height / side }
}

fn Sight.shows(self, placement: Placement) -> Bool {
  Square { column, row } = placement.plot().middle()
  @left < F64(column + 1) and F64(column) < @right and @top < F64(row + 1) and F64(row) < @bottom
}

fn zoom_in(tab: BrowserTab, times: Int) {
  for _ in 0..times { tab.click("Zoom in") }
}

// Drags the cloth with a finger, by these shares of the frame's width and height.
fn drag_cloth(tab: BrowserTab, across: F64, down: F64) {
  frame = css(".zoomable-frame")
  box = tab.bounding_box(frame)
  tab.finger_down(frame, box.width * (1.0 - across) / 2.0, box.height * (1.0 - down) / 2.0)
  tab.finger_move(frame, box.width * (1.0 + across) / 2.0, box.height * (1.0 + down) / 2.0)
  tab.finger_up()
  wait(1s)
}

test "a pattern that's picked on a zoomed phone is in view, and is bought where it shows" {
  tab = open_game([], pennies: 60)
  tab.resize(390, 800)
  zoom_in(tab, 1)
  choose(tab, :sheep)
  sight = sight_of(tab)
  tab.click("Stitch here")
  expect sight.shows(placements(tab)[0]) and sight_of(tab) == sight
}

test "a pattern stays in view through sixty presses of the right arrow" {
  set_time_limit(120s)
  tab = open_game([], pennies: 60)
  tab.resize(390, 800)
  zoom_in(tab, 2)

  // A test can't see where a held pattern is, so it learns where one starts by buying it.
  choose(tab, :sheep)
  tab.press("enter")
  var sheep = placements(tab)[0]
  tab.click("Unpick the sheep")
  choose(tab, :sheep)
  for _ in 0..60 {
    tab.press("right")
    sheep.left = min(sheep.left + 1, 82)
    expect sight_of(tab).shows(sheep)
  }

  tab.press("enter")
  expect placements(tab) == [sheep]
}

test "Enter brings back a pattern that's been dragged out of view, and only then buys it" {
  tab = open_game([], pennies: 60)
  zoom_in(tab, 2)
  choose(tab, :sheep)
  drag_cloth(tab, -0.9, 0.0)
  dragged = sight_of(tab)
  tab.press("enter")
  expect text_of(tab, "#purse") == "60 pennies" and placements(tab).is_empty()
  brought_back = sight_of(tab)
  tab.press("enter")
  expect text_of(tab, "#purse") == "50 pennies"
  expect brought_back.shows(placements(tab)[0]) and not dragged.shows(placements(tab)[0])
}

type Arrow = left | right | up | down
type Tenths = Int where -9 <= it <= 9
type Move = zoom_in | zoom_out | drag(across: Tenths, down: Tenths) | arrow(Arrow)

fn make(tab: BrowserTab, move: Move) {
  match move {
    :zoom_in => if tab.is_enabled("Zoom in") { tab.click("Zoom in") }
    :zoom_out => if tab.is_enabled("Zoom out") { tab.click("Zoom out") }
    // A drag of no length would be a tap, which moves the pattern.
    :drag(across, down) => drag_cloth(tab, F64(across) / 10.0 + 0.05, F64(down) / 10.0)
    :arrow(arrow) => tab.press_in(css("#cloth"), "shift+{arrow.name}")
  }
}

// A pattern is bought after some moves with an empty hand, and some more with the pattern in it.
data Purchase { before: [Move; 2], held: List<Move>, is_by_key: Bool } where held.size <= 3

test "however the cloth is zoomed and panned, a press buys a pattern just if it's in view" (
  purchases: [Purchase; 3],
) {
  set_time_limit(120s)
  tab = open_game([], pennies: 60)
  tab.resize(390, 800)
  zoom_in(tab, 2)
  for at, purchase in purchases {
    for move in purchase.before { make(tab, move) }
    side = tab.bounding_box(css("#cloth")).width
    choose(tab, starters[at])
    expect (tab.bounding_box(css("#cloth")).width - side).abs() < 0.1
    for move in purchase.held { make(tab, move) }

    var sights = List<Sight>()
    while placements(tab).is_empty() and sights.size < 2 {
      sights.push(sight_of(tab))
      if purchase.is_by_key {
        tab.press_in(css("#cloth"), "enter")
      } else {
        tab.click("Stitch here")
      }
    }

    bought = placements(tab).first() else panic("two presses bought nothing")
    expect sights.find_where(sight => sight.shows(bought)) == sights.size - 1
    if purchase.held.last() is none | some(:arrow(_)) { expect sights.size == 1 }
    tab.click(css(".queue button"))
  }
}
