import test_tabs { becomes_true, css, open_tab, wait }
import ./page_helpers {
  choose, click_square, hold_at, open_cloth_a, open_game, picture_name, placements, rows_pictured,
  saved_game, small_the, text_of,
}
import ./rules/figure { Figure }
import ./rules/helpers { bordered, finished, finished_ornament, lettered }
import ./rules/patterns { Pattern }
import ./rules/plot { Plot }

with test_tabs

test "README.md's first game runs as shown, from a bare cloth to a hen and a saved picture" {
  set_time_limit(120s)
  tab = open_tab("/")
  tab.set_frame_rate(2)
  expect text_of(tab, "#purse") == "60 pennies"
  for pattern in [Pattern.sheep, :cornflower, :wheel, :marigold, :poppy] {
    choose(tab, pattern)
    tab.press("enter")
  }

  expect text_of(tab, "#purse") == "16 pennies"
  wait(45s)
  expect text_of(tab, "#card-hen .price") == "Locked"
  expect becomes_true(10s, () => tab.is_visible("Nothing is queued. The needle is resting."))
  expect text_of(tab, "#card-hen .price") == "16"

  choose(tab, :hen)
  tab.press("enter")
  wait(15s)
  expect becomes_true(15s, () => tab.is_visible("The cloth, with 6 finished figures"))
  pennies = saved_game(tab).pantry.pennies
  wait(4s)
  expect saved_game(tab).pantry.pennies == pennies + 3

  tab.click("Save picture")
  tab.type("Sign your work", "Ada")
  expect picture_name(tab) == "Worked by Ada: 6 figures · 363 crosses"
  tab.click("Download")
  expect becomes_true(10s, () => tab.downloads().size == 1)
  expect tab.downloads()[0].name == "living-sampler.png"
}

test "a new player stitches the five starters, and then a hen from floss that the cloth has made" {
  set_time_limit(120s)
  tab = open_tab("/")
  tab.set_frame_rate(2)
  tab.click("Hurry")
  for at, pattern in [Pattern.sheep, :cornflower, :wheel, :marigold, :poppy] {
    choose(tab, pattern)
    click_square(tab, 10 + at * 16, 10)
  }

  wait(18s)
  choose(tab, :hen)
  click_square(tab, 50, 40)
  wait(10s)
  expect tab.is_visible("The cloth, with 6 finished figures")
  expect saved_game(tab).pantry.pennies > 0
}

test "lettering and a border are bought and finished, outlast an erased save, and are in the picture" {
  set_time_limit(120s)
  the = finished_ornament(lettered("THE", :small, :red), 45, 20)
  zigzag = finished_ornament(bordered(:zigzag, 96, :across, :green), 0, 57)
  tab = open_cloth_a(floss: [(:red, 29), (:green, 96)])
  tab.click("Lettering")
  tab.type("Your line", "the")
  tab.click("Small")
  tab.click("Pick it up")
  hold_at(tab, the)
  tab.press("enter")
  tab.click("Border")
  tab.type("Length in squares", "96")
  tab.click("Pick it up")
  hold_at(tab, zigzag)
  tab.press("enter")
  tab.click("Hurry")
  tab.click("Resume")
  wait(8s)

  tab.store(:local, "sampler", none, is_heard: false)
  tab.reload()
  expect saved_game(tab).sampler.figures[10..]
    == [Figure { ..the, paid: 58 }, Figure { ..zigzag, paid: 192 }]
  expect tab.count(css(".queue button")) == 0
  tab.click("Save picture")
  wait(1s)
  expect picture_name(tab) == "A Living Sampler: 12 figures · 778 crosses"
  expect rows_pictured(tab, the.plot(), :red) == small_the
  expect rows_pictured(tab, Plot { ..zigzag.plot(), left: 90, width: 6 }, :green)
    == ["..#...", ".#.#.#", "#...#."]
}

test "a new cloth is started only if the player is sure" {
  tab = open_game([finished(:sheep, 0, 0)], pennies: 7)
  tab.click("New cloth")
  tab.click("Cancel")
  expect placements(tab).size == 1
  tab.click("New cloth")
  tab.press("escape")
  expect placements(tab).size == 1
  tab.click("New cloth")
  tab.click("Start again")
  tab.reload()
  expect placements(tab).is_empty() and text_of(tab, "#purse") == "60 pennies"
}

test "the shortcuts do what the help says" {
  tab = open_game([], pennies: 60)
  choose(tab, :sheep)
  tab.press("escape")
  expect not tab.is_visible("Put back")
  choose(tab, :poppy)
  expect tab.is_visible("Put back")
  for key in ["m", "enter", "p"] { tab.press(key) }
  expect placements(tab)[0].is_mirrored and tab.is_visible("Resume")
  tab.press("?")
  tab.click("Back to the cloth")
}

test "typing a signature sets off no shortcut" {
  tab = open_game([])
  tab.click("Save picture")
  tab.press_in("Sign your work", "p")
  tab.click("Keep stitching")
  expect tab.is_visible("Pause")
}

test "random clicks and keys break nothing" {
  set_time_limit(120s)
  tab = open_game([finished(:sheep, 0, 0), finished(:wheel, 20, 0)], pennies: 200)
  tab.run_random_steps(60)
}

test "the page fits a phone, and the choices for a pattern don't run into the zoom buttons" {
  tab = open_game([], pennies: 60)
  tab.resize(each(320, 360), 740)
  choose(tab, :sheep)
  expect not tab.overflows_horizontally(css("html"))
  expect not tab.bounding_box("Put back").overlaps(tab.bounding_box("Zoom in"))
  expect tab.bounding_box("Stitch here").y >= 0.0
}

test "on a laptop's short window, the cloth, the basket and the queue are all in sight" {
  tab = open_game([])
  height = each(680, 768, 800)
  tab.resize(1366, height)
  expect not tab.bounding_box(css("#guide")).overlaps(tab.bounding_box(css("h1")))
  for part in ["#cloth", ".basket", ".queue"] {
    box = tab.bounding_box(css(part))
    expect box.y + box.height <= F64(height) - 15.0
  }
}

test "no buttons above the cloth overlap, on either side of each width where the layout changes" {
  tab = open_game([], pennies: 60)
  choose(tab, :sheep)
  for width in [320, 351, 352, 639, 640, 991, 992, 1199, 1200, 1247, 1248] {
    tab.resize(width, 740)
    boxes = tab.bounding_boxes(css("header button, .stand button"))
    for at, box in boxes { expect not boxes[..at].any(other => other.overlaps(box)) }
  }
}
