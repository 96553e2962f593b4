import random
import test_tabs { BrowserTab, TestColor, css, open_tab, wait }
import ./page_helpers {
  choose, click_in_place, color_pictured, hold_at, is_shade, middle_of, open_cloth_a, open_game,
  open_paused, placements, rows_shown, save_elsewhere, saved_game, shows_cross, small_the,
  start_again_elsewhere, text_of,
}
import ./rules/figure { Figure, Placement }
import ./rules/helpers { finished, finished_ornament, game_of, lettered, planned, planned_ornament }

with test_tabs

test "the cloth shows the crosses that have been made, and no others" {
  // A poppy's 4 brown crosses come first, and then its stem from the top down.
  tab = open_game([Figure { ..planned(:poppy, 10, 20), stitched: 5 }, finished(:cottage, 40, 10)])
  expect shows_cross(tab, 13, 22, :brown) and shows_cross(tab, 13, 26, :green)
  expect not shows_cross(tab, 16, 26, :green) and not shows_cross(tab, 10, 21, :red)
  expect shows_cross(tab, 40, 17, :red) and shows_cross(tab, 49, 21, :blue)
}

test "a mirrored figure faces the other way" {
  cottage = finished(:cottage, 40, 10)
  tab = open_game([
    Figure { ..cottage, placement: Placement { ..cottage.placement, is_mirrored: true } },
  ])
  expect shows_cross(tab, 46, 12, :brown) and not shows_cross(tab, 54, 12, :brown)
}

// Whether the end of a spoke changes in a second, for a wheel whose corner is at (40, 20).
fn does_wheel_turn(tab: BrowserTab) -> Bool {
  (x, y) = middle_of(tab, 44, 21)
  var seen = Set<(Int, Int, Int)>()
  for _ in 0..4 {
    wait(250ms)
    color = tab.color_at(css("#cloth"), x, y)
    seen.add((color.r, color.g, color.b))
  }

  seen.size > 1
}

test "a finished figure moves, except in a pause or for someone who asks for less motion" {
  tab = open_game([finished(:wheel, 40, 20)])
  expect does_wheel_turn(tab)
  tab.click("Pause")
  expect not does_wheel_turn(tab)
  tab.click("Resume")
  tab.set_reduced_motion(true)
  expect not does_wheel_turn(tab)
}

test "a figure that lacks one stitch doesn't move" {
  expect not does_wheel_turn(open_game([Figure { ..planned(:wheel, 40, 20), stitched: 69 }]))
}

test "lettering shows its crosses in its own color, and holds still once it's finished" {
  set_time_limit(120s)
  done = finished_ornament(lettered("THE", :small, :red), 45, 20)
  begun = Figure { ..planned_ornament(lettered("THE", :small, :blue), 45, 30), stitched: 7 }
  tab = open_game([done, begun])
  expect rows_shown(tab, begun.plot(), :blue) == small_the.map(row => row[..3] + "........")
  for _ in 0..2 {
    expect rows_shown(tab, done.plot(), :red) == small_the
    wait(750ms)
  }
}

// The color at a point that's measured in squares from the corner of the cloth.
fn color_near(tab: BrowserTab, across: F64, down: F64) -> TestColor {
  side = tab.bounding_box(css("#cloth")).width / F64(cloth_width)
  tab.color_at(css("#cloth"), across * side, down * side)
}

// The sketch has a cottage, whose roof has this red cross.
const sketched_roof = Square { column: 58, row: 48 }

fn is_linen(color: TestColor) -> Bool { is_shade(color, "#dccaa6", within: 24) }

fn shows_sketch(tab: BrowserTab) -> Bool {
  wait(500ms)
  (x, y) = middle_of(tab, sketched_roof.column, sketched_roof.row)
  not is_linen(tab.color_at(css("#cloth"), x, y))
}

test "a sketch shows just while the cloth and the hand are empty, and is never in the picture" {
  set_time_limit(120s)
  tab = open_tab("/")
  tab.set_frame_rate(4)
  expect shows_sketch(tab)
  tab.click("Pause")
  choose(tab, :sheep)
  expect not shows_sketch(tab)
  tab.click("Put back")
  expect shows_sketch(tab)
  choose(tab, :sheep)
  tab.click("Stitch here")
  expect not shows_sketch(tab)
  tab.click("Unpick the sheep")
  expect shows_sketch(tab)

  tab.click("Save picture")
  wait(1s)
  expect is_linen(color_pictured(tab, sketched_roof))
}

test "only a frightened hen has an alarm over her head" {
  tab = open_game([finished(:fox, 30, 20), finished(:hen, 60, 20), finished(:hen, 80, 20)])
  tab.set_reduced_motion(true)
  wait(500ms)
  expect is_shade(color_near(tab, 64.4, 19.3), "#a52a2f", within: 16)
  expect is_linen(color_near(tab, 84.4, 19.3))
}

// Whether the needle's shaft slants up and to the right from the square of a figure's next cross.
fn shows_needle_at(tab: BrowserTab, at: Size) -> Bool {
  figure = saved_game(tab).sampler.figures[at]
  next = figure.placement.square_of(figure.next_cross() else panic("the figure is finished"))
  is_shade(color_near(tab, F64(next.column) + 4.5, F64(next.row) - 4.85), "#e8edf2", within: 24)
}

test "the needle is drawn at the figure that it can continue, and not at one that's stuck" {
  tab = open_game([planned(:sheep, 10, 30), planned(:poppy, 50, 30)], floss: [
    (:brown, 4), (:green, 15),
  ])
  tab.set_reduced_motion(true)
  wait(1s)
  tab.click("Pause")
  wait(500ms)
  expect shows_needle_at(tab, 1)
}

test "after a wait, the needle is drawn at the earliest figure that it can continue" {
  donor = Figure { ..planned(:heart, 10, 30), stitched: 20 }
  tab = open_game([donor, planned(:heart, 30, 30), planned(:heart, 50, 30)], floss: [(:cream, 2)])
  tab.set_reduced_motion(true)
  wait(1s)
  tab.click(css(".queue li:first-child .unpick"))
  wait(1s)
  tab.click("Pause")
  wait(500ms)
  expect shows_needle_at(tab, 0) and not shows_needle_at(tab, 1)
}

test "the needle leaves a figure that's unpicked during a pause" {
  tab = open_game([planned(:sheep, 10, 30), planned(:wheel, 50, 30)], floss: [(:cream, 62)])
  tab.set_reduced_motion(true)
  wait(1s)
  tab.click("Pause")
  tab.click("Unpick the sheep")
  wait(500ms)
  expect shows_needle_at(tab, 0)
}

test "along the top and the right of the cloth, the needle leans away from the edge" {
  // A heart's first cross is one square across and one down. Another tab's save pauses the game.
  (left, top, across, down) = each((0, 0, 5.5, 6.85), (89, 0, 86.5, 6.85), (89, 54, 86.5, 50.15))
  tab = open_game([planned(:heart, left, top)])
  tab.set_reduced_motion(true)
  save_elsewhere(tab, game_of([planned(:heart, left, top)], floss: [(:cream, 1)]))
  wait(500ms)
  expect is_shade(color_near(tab, across, down), "#e8edf2", within: 24)
}

// The colors where the test below has had a hen, her label, a sheep and the needle.
fn traces(tab: BrowserTab) -> List<TestColor> {
  wait(500ms)
  var places: List<(F64, F64)> = [(44.5, 26.5), (20.5, 30.5), (2.6, 57.2)]
  for row in 17..=20 { places.push((44.0, F64(row))) }
  places.map(((across, down)) => color_near(tab, across, down))
}

test "a paused tab that follows another's new cloth draws nothing of the old one" {
  set_time_limit(120s)
  tab = open_game([finished(:hen, 40, 20), planned(:sheep, 10, 30)], floss: [(:cream, 62)])
  wait(1500ms)
  start_again_elsewhere(tab, game_of([]))
  followed = traces(tab)
  tab.reload()
  expect followed == traces(tab)
}

test "a figure that's moved and mirrored shows its crosses mirrored, and none at its old place" {
  set_time_limit(120s)
  poppy = Figure { ..planned(:poppy, 10, 20), stitched: 7 }
  tab = open_paused([poppy])
  wait(500ms)
  before = rows_shown(tab, poppy.plot(), :green)
  mirrored: List<Text> = before.map(row => row.bytes.reversed().utf8_lossy())
  tab.click("Move the poppy")
  hold_at(tab, planned(:poppy, 50, 30))
  for key in ["m", "enter"] { tab.press(key) }
  wait(500ms)
  expect rows_shown(tab, planned(:poppy, 50, 30).plot(), :green) == mirrored and mirrored != before
  expect not rows_shown(tab, poppy.plot(), :green).any(row => row.contains("#"))
}

// Rests the mouse at a point that's measured in CSS pixels from the corner of the window.
fn rest_mouse(tab: BrowserTab, x: F64, y: F64) {
  cloth = tab.bounding_box(css("#cloth"))
  tab.point_at(css("#cloth"), x - cloth.x, y - cloth.y)
}

test "on a dense screen, a click just inside a square's edge buys the heart where it's shown" {
  set_time_limit(120s)
  (x, y, left, top) = each((880.0, 688.5, 77, 50), (306.5, 293.0, 23, 12))
  tab = open_cloth_a()
  tab.resize(1440, 900, pixel_ratio: 2.0)
  choose(tab, :heart)
  rest_mouse(tab, x, y)
  expect tab.count(css("#guide .bad")) == 0
  click_in_place(tab)
  expect placements(tab)[10..] == [planned(:heart, left, top).placement]
  expect text_of(tab, "#card-peacock .price") == "Locked"
}

// Each run takes seconds in a browser, so the places are drawn from one seed.
test "wherever the mouse rests, at any density or zoom, a click does what Enter does" {
  set_time_limit(120s)
  (width, height, ratio, is_zoomed) = each(
    (1536, 730, 1.25, false),
    (1280, 620, 1.5, false),
    (1440, 900, 2.0, false),
    (1440, 900, 2.0, true),
  )
  var rng = random.new(29)
  tab = open_paused([], pennies: 60)
  tab.resize(width, height, pixel_ratio: ratio)
  if is_zoomed { tab.click("Zoom in") }
  wait(1s)
  cloth = tab.bounding_box(css("#cloth"))
  side = cloth.width / F64(cloth_width)
  for turn in 0..4 {
    // This is the first of the screen's pixels in a square, where rounding matters most.
    x = ((cloth.x + F64(32 + rng.below(32)) * side) * ratio).ceil() / ratio
    y = ((cloth.y + F64(22 + rng.below(16)) * side) * ratio).ceil() / ratio
    var outcomes = List<List<Placement>>()
    for is_by_click in [true, false] {
      choose(tab, :poppy)
      if turn % 2 == 1 {
        tab.press("enter")
        tab.click("Move the poppy")
      }

      rest_mouse(tab, x, y)

      // The arrows take the figure away from the mouse.
      if turn >= 2 { tab.press("right") }
      if is_by_click { click_in_place(tab) } else { tab.press("enter") }
      outcomes.push(placements(tab))
      wait(1s)
      tab.click("Unpick the poppy")
    }

    expect outcomes[0] == outcomes[1]
  }
}
