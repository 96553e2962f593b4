import random { Rng }
import test_tabs { BoundingBox, BrowserTab, css, wait }
import ./page_helpers {
  box_of, choose, click_in_place, open_cloth_a, open_game, open_on_touch_screen, open_paused,
  placements, scroll_page, shows_guide, shows_plot, tap_square, text_of, window_of,
}
import ./rules/figure { Placement }
import ./rules/helpers { cloth_a, planned }
import ./rules/patterns { starters }
import ./rules/plot { Plot, Square }

with test_tabs

// The part of the cloth that the frame shows, in squares, as the browser has laid it out.
data Sight { left: F64, top: F64, right: F64, bottom: F64 }

fn sight_of(tab: BrowserTab) -> Sight {
  frame = tab.bounding_box(css(".zoomable-frame"))
  cloth = tab.bounding_box(css("#cloth"))
  side = cloth.width / 96.0
  (left, top) = ((frame.x - cloth.x) / side, (frame.y - cloth.y) / side)
  Sight { left, top, right: left + frame.width / side, bottom: top + frame.height / side }
}

fn Sight.shows(self, placement: Placement) -> Bool {
  Square { column, row } = placement.plot().middle()
  @left < F64(column + 1) and F64(column) < @right and @top < F64(row + 1) and F64(row) < @bottom
}

fn zoom_in(tab: BrowserTab, times: Int) {
  for _ in 0..times { tab.click("Zoom in") }
}

// Drags the cloth with a finger, by these shares of the frame's width and height.
fn drag_cloth(tab: BrowserTab, across: F64, down: F64) {
  frame = css(".zoomable-frame")
  box = tab.bounding_box(frame)
  tab.finger_down(frame, box.width * (1.0 - across) / 2.0, box.height * (1.0 - down) / 2.0)
  tab.finger_move(frame, box.width * (1.0 + across) / 2.0, box.height * (1.0 + down) / 2.0)
  tab.finger_up()
  wait(1s)
}

test "a pattern that's picked on a zoomed phone is in view, and is bought where it shows" {
  tab = open_game([], pennies: 60)
  tab.resize(390, 800)
  zoom_in(tab, 1)
  choose(tab, :sheep)
  sight = sight_of(tab)
  tab.click("Stitch here")
  expect sight.shows(placements(tab)[0]) and sight_of(tab) == sight
}

test "a pattern stays in view through sixty presses of the right arrow" {
  set_time_limit(120s)
  tab = open_game([], pennies: 60)
  tab.resize(390, 800)
  zoom_in(tab, 2)

  // A test can't see where a held pattern is, so it learns where one starts by buying it.
  choose(tab, :sheep)
  tab.press("enter")
  var sheep = placements(tab)[0]
  tab.click("Unpick the sheep")
  choose(tab, :sheep)
  for _ in 0..60 {
    tab.press("right")
    sheep.left = min(sheep.left + 1, 82)
    expect sight_of(tab).shows(sheep)
  }

  tab.press("enter")
  expect placements(tab) == [sheep]
}

test "Enter brings back a pattern that's been dragged out of view, and only then buys it" {
  tab = open_game([], pennies: 60)
  zoom_in(tab, 2)
  choose(tab, :sheep)
  if each("finger", "mouse") == "finger" {
    drag_cloth(tab, -0.9, 0.0)
  } else {
    // The pattern goes to the mouse as the drag starts, and leaves the frame with it.
    frame = css(".zoomable-frame")
    tab.point_at(frame, 700.0, 200.0)
    tab.pointer_down()
    for x in [720.0, 900.0, 1100.0] { tab.point_at(frame, x, 200.0) }
    tab.pointer_up()
  }

  dragged = sight_of(tab)
  tab.press("enter")
  expect text_of(tab, "#purse") == "60 pennies" and placements(tab).is_empty()
  brought_back = sight_of(tab)
  tab.press("enter")
  expect text_of(tab, "#purse") == "50 pennies"
  expect brought_back.shows(placements(tab)[0]) and not dragged.shows(placements(tab)[0])
}

test "an arrow key shows the held pattern, wherever the focus is" {
  tab = open_game([], pennies: 60)
  choose(tab, :sheep)
  zoom_in(tab, 1)
  sheep = Placement { motif: :pattern(:sheep), left: 0, top: 0 }
  expect not sight_of(tab).shows(sheep)
  target = each("Zoom in", css(".zoomable-frame"))
  for _ in 0..10 {
    tab.press_in(target, "right")
    expect sight_of(tab).shows(sheep)
  }
}

test "a pattern starts on a free place, even if there's none in view" {
  tab = open_game([planned(:peacock, 34, 18)], pennies: 60)
  zoom_in(tab, 2)
  choose(tab, :sheep)
  sight = sight_of(tab)
  tab.press("enter")
  expect placements(tab).size == 2 and sight.shows(placements(tab)[1])
}

test "Stitch here brings back even a pattern that can't be bought" {
  tab = open_game([])
  choose(tab, :sheep)
  zoom_in(tab, 1)
  tab.click("Stitch here")
  expect sight_of(tab).shows(Placement { motif: :pattern(:sheep), left: 0, top: 0 })
  expect tab.is_disabled("Stitch here")
}

test "a click buys a pattern on a square that only partly shows" {
  tab = open_game([], pennies: 60)
  choose(tab, :sheep)
  zoom_in(tab, 2)
  expect 37.4 < sight_of(tab).bottom < 37.6
  frame = css(".zoomable-frame")
  tab.point_at(frame, 400.0, tab.bounding_box(frame).height - 3.0)
  click_in_place(tab)
  expect placements(tab)[0].plot().middle().row == 37
}

type Move = zoom_in | zoom_out | drag | arrow

fn make_a_move(tab: BrowserTab, edit rng: Rng) -> Move {
  move = Move.all[rng.below(4)]
  match move {
    :zoom_in => if tab.is_enabled("Zoom in") { tab.click("Zoom in") }
    :zoom_out => if tab.is_enabled("Zoom out") { tab.click("Zoom out") }
    // A drag of no length would be a tap, which moves the pattern.
    :drag => drag_cloth(tab, F64(rng.below(18)) / 10.0 - 0.85, rng.float() * 1.8 - 0.9)
    :arrow => tab.press_in(css("#cloth"), "shift+{["left", "right", "up", "down"][rng.below(4)]}")
  }

  move
}

// Each run takes seconds in a browser, so these are drawn from a few seeds.
test "however the cloth is zoomed and panned, a press buys a pattern just if it's in view" {
  set_time_limit(120s)
  var rng = random.new(each(1..=4))
  tab = open_game([], pennies: 60)
  tab.resize(390, 800)
  zoom_in(tab, 2)
  for pattern in starters {
    for _ in 0..2 { _ = make_a_move(tab, edit rng) }
    side = tab.bounding_box(css("#cloth")).width
    choose(tab, pattern)
    expect (tab.bounding_box(css("#cloth")).width - side).abs() < 0.1
    var must_show = true
    for _ in 0..rng.below(4) { must_show = make_a_move(tab, edit rng) == :arrow }

    is_by_key = rng.below(2) == 0
    var sights = List<Sight>()
    while placements(tab).is_empty() and sights.size < (if must_show { 1 } else { 2 }) {
      sights.push(sight_of(tab))
      if is_by_key { tab.press_in(css("#cloth"), "enter") } else { tab.click("Stitch here") }
    }

    expect placements(tab).size == 1
    expect sights.find_where(sight => sight.shows(placements(tab)[0])) == sights.size - 1
    tab.click(css(".queue .unpick"))
  }
}

test "a border that's four frames long is brought back from its far end, and can then be bought" {
  set_time_limit(120s)
  tab = open_cloth_a()
  tab.click("Border")
  tab.type("Length in squares", "96")
  tab.click("Pick it up")
  zoom_in(tab, 2)
  for _ in 0..2 { drag_cloth(tab, 0.9, 0.0) }
  expect sight_of(tab).right < 25.0
  tab.click("Stitch here")
  expect placements(tab).size == 10
  wait(1s)
  sight = sight_of(tab)
  tab.click("Stitch here")
  expect placements(tab).size == 11 and sight.shows(placements(tab)[10])
}

// The heart is the last of enough figures that its row is a screen or more below the cloth.
fn open_phone(width: Int, height: Int) -> BrowserTab {
  poppies = List.filled_by(8, at => planned(:poppy, at * 8, 0))
  open_on_touch_screen(width, height, poppies + [planned(:heart, 45, 28)])
}

test "on a phone, Move scrolls up to the cloth, a tap chooses the place, and Move here moves it" {
  set_time_limit(120s)
  (width, height) = each((320, 568), (390, 800), (740, 360))
  tab = open_phone(width, height)
  expect not tab.overflows_horizontally(css("html"))
  tab.tap("Move the heart")
  wait(1s)
  for target in [css("#guide"), "Move here"] {
    box = tab.bounding_box(target)
    expect box.y > -1.0 and box.y + box.height < F64(height)
  }

  tap_square(tab, 23, 23)
  expect placements(tab).last() == planned(:heart, 45, 28).placement
  tab.tap("Move here")
  expect placements(tab).last() == planned(:heart, 20, 20).placement
}

test "Move here brings back a figure that's been panned out of view, and only then moves it" {
  set_time_limit(120s)
  (from, to) = (planned(:heart, 45, 28).placement, planned(:heart, 46, 28).placement)
  tab = open_phone(390, 800)
  zoom_in(tab, 2)
  tab.tap("Move the heart")
  tab.press("right")
  drag_cloth(tab, -0.9, 0.0)
  expect not sight_of(tab).shows(to)
  tab.tap("Move here")
  wait(1s)
  expect placements(tab).last() == from and sight_of(tab).shows(to)
  tab.tap("Move here")
  expect placements(tab).last() == to
}

test "Move pans a zoomed cloth to the figure's own place" {
  heart = planned(:heart, 89, 54)
  tab = open_game([heart])
  zoom_in(tab, 2)
  expect not sight_of(tab).shows(heart.placement)
  tab.click("Move the heart")
  expect sight_of(tab).shows(heart.placement)
}

test "on a phone held sideways, a heart that's scrolled away is brought back, and then put down" {
  set_time_limit(120s)
  is_move = each(false, true)
  (button, queue) = if is_move {
    ("Move here", [planned(:heart, 45, 18)][..])
  } else {
    ("Stitch here", [])
  }

  (heart, window) = (planned(:heart, 57, 54), window_of(844, 340))
  tab = open_on_touch_screen(844, 340, cloth_a + queue, pennies: 500)
  tab.tap("Pause")
  tab.tap(if is_move { "Move the heart" } else { css("#card-heart") })
  tap_square(tab, 60, 58)
  expect shows_plot(tab, heart.plot(), window) and shows_guide(tab, window)

  scroll_page(tab, -1000.0)
  expect not box_of(tab, heart.plot()).overlaps(window)
  tab.tap(button)
  expect placements(tab)[10..] == queue.map(figure => figure.placement)
  expect text_of(tab, "#purse") == "500 pennies" and shows_plot(tab, heart.plot(), window)
  wait(1s)
  tab.tap(button)
  expect placements(tab)[10..] == [heart.placement]
  expect text_of(tab, "#purse") == if is_move { "500 pennies" } else { "480 pennies" }
}

test "with the page scrolled down to the queue, Enter brings back the heart, and then buys it" {
  (heart, window) = (planned(:heart, 0, 0), window_of(683, 650))
  tab = open_paused(cloth_a + [planned(:heart, 45, 18)], pennies: 500)
  tab.resize(683, 650)
  choose(tab, :heart)
  scroll_page(tab, 2000.0)
  expect not box_of(tab, heart.plot()).overlaps(window)
  tab.press("enter")
  expect placements(tab).size == 11
  expect shows_plot(tab, heart.plot(), window) and shows_guide(tab, window)
  tab.press("enter")
  expect placements(tab)[11..] == [heart.placement] and text_of(tab, "#purse") == "470 pennies"
}

// A plain model of "in view", from the browser's own boxes: some of a square is on the screen,
// inside the frame and not behind the guide.
fn can_see(tab: BrowserTab, square: BoundingBox, window: BoundingBox) -> Bool {
  (guide, frame) = (tab.bounding_box(css(".guide")), tab.bounding_box(css(".zoomable-frame")))
  top = max(max(square.y, frame.y), max(0.0, guide.y + guide.height))
  bottom = min(min(square.y + square.height, frame.y + frame.height), window.height)
  top < bottom and square.overlaps(frame)
}

test "however the page is scrolled, Enter puts a figure down just if it's seen, and else shows it" {
  set_time_limit(120s)
  (width, height, zooms) = each((320, 320, 0), (844, 340, 0), (844, 340, 2), (1200, 320, 1))
  window = window_of(width, height)
  heart = planned(:heart, 45, 54)
  middle = Plot { left: 48, top: 57, width: 1, height: 1 }
  tab = open_paused([heart])
  tab.resize(width, height)
  zoom_in(tab, zooms)
  var seen = Set<Bool>()
  for (is_behind_guide, pixels) in [(true, -1.0), (true, 1.0), (false, 1.0), (false, -1.0)] {
    // The move is a turn on the spot, so the heart's facing says whether it was put down.
    before = placements(tab)
    tab.click("Move the heart")
    tab.press("m")
    wait(1s)

    // The square ends up just short of an edge, or just past it.
    (square, guide) = (box_of(tab, middle), tab.bounding_box(css(".guide")))
    scroll_page(
      tab,
      pixels
        + if is_behind_guide {
          square.y + square.height - guide.height
        } else {
          square.y - window.height
        },
    )
    is_seen = can_see(tab, box_of(tab, middle), window)
    seen.add(is_seen)
    tab.press("enter")
    expect (placements(tab) != before) == is_seen
    if not is_seen {
      expect can_see(tab, box_of(tab, middle), window) and shows_guide(tab, window)
      tab.press("enter")
      expect placements(tab) != before
    }
  }

  expect seen.size == 2
}

test "Stitch here brings back a pattern that can't be bought from behind the guide" {
  tab = open_paused([])
  tab.resize(844, 340)
  choose(tab, :sheep)
  expect tab.is_disabled("Stitch here")
  scroll_page(tab, 100.0)
  tab.click("Stitch here")
  expect shows_plot(tab, planned(:sheep, 0, 0).plot(), window_of(844, 340))
  expect tab.is_disabled("Stitch here")
}

test "a click on the edge of a figure whose middle is behind the guide only brings it into view" {
  tab = open_paused([], pennies: 60)
  tab.resize(844, 340)
  choose(tab, :sheep)
  scroll_page(
    tab,
    box_of(tab, Plot { left: 0, top: 58, width: 1, height: 1 }).y
      - tab.bounding_box(css(".guide")).height,
  )

  // Pointing at the cloth itself would scroll it into view.
  square = box_of(tab, Plot { left: 50, top: 59, width: 1, height: 1 })
  tab.point_at(css("html"), square.x + 1.0, square.y + 1.0 - tab.bounding_box(css("html")).y)
  click_in_place(tab)
  expect placements(tab).is_empty()
  expect shows_plot(tab, planned(:sheep, 43, 50).plot(), window_of(844, 340))
}
