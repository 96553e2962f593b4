import test_tabs { css, wait }
import ./page_helpers { choose, click_square, open_game, save_elsewhere, saved_game, text_of }
import ./rules/game { Game }
import ./rules/helpers { bordered, finished, lettered, planned, planned_ornament, sampler_of }

with test_tabs

test "the queue says where the needle is, and what each figure is waiting for" {
  figures = [
    finished(:hen, 60, 0), planned(:sheep, 0, 0), planned(:wheel, 20, 0), planned(:poppy, 40, 0),
    planned(:marigold, 50, 0),
  ]
  tab = open_game(figures, floss: [(:cream, 3), (:brown, 9), (:green, 15)])
  wait(2s)
  expect text_of(tab, ".queue b") == "Sheep | Spinning wheel | Poppy | Marigold"
  expect text_of(tab, ".state")
    == "needs cream | needs cream | stitching in green | waiting its turn"
  wait(4s)
  expect text_of(tab, ".count") == "3/88 | 0/70 | 19/48 | 5/51"
  expect text_of(tab, ".state") == "needs cream | needs cream | needs red | needs green"
}

test "a wheel's red finishes the first of two waiting hearts, with or without a reload" {
  set_time_limit(120s)
  suppliers = [finished(:sheep, 20, 0), finished(:wheel, 40, 0), finished(:poppy, 0, 0)]
  hearts = [planned(:heart, 0, 30), planned(:heart, 20, 30)]
  tab = open_game(suppliers[..] + hearts, floss: [(:cream, 2)])
  wait(3s)
  expect text_of(tab, ".state") == "needs red | needs red"
  if each(false, true) { tab.reload() }

  // The wheel makes six red every six seconds, from the eighth second.
  wait(8s)
  for made in [7, 13, 19, 25] {
    expect text_of(tab, ".count") == "{made}/27 | 1/27"
    wait(6s)
  }

  // The second heart has only the four red that the first left over.
  expect saved_game(tab).sampler.figures[3..].map(heart => heart.stitched) == [27, 5]
}

test "after a wait and a pause, the queue names the figure that gets the next cross" {
  hearts = [planned(:heart, 0, 0), planned(:heart, 20, 0), planned(:heart, 40, 0)]
  tab = open_game(hearts, floss: [(:cream, 3), (:red, 4)])
  wait(2s)
  tab.click("Pause")
  expect text_of(tab, ".count") == "5/27 | 1/27 | 1/27"
  tab.click(css(".queue li:first-child .unpick"))
  expect text_of(tab, ".state") == "stitching in red | waiting its turn"
  tab.click("Resume")
  wait(2s)
  expect text_of(tab, ".count") == "5/27 | 1/27"
}

test "a finished figure leaves the queue, so it can't be unpicked" {
  tab = open_game([planned(:heart, 0, 0)], floss: [(:cream, 1), (:red, 26)])
  expect tab.is_visible("Unpick the heart")
  wait(5s)
  expect not tab.is_visible("Unpick the heart")
  expect tab.is_visible("Nothing is queued. The needle is resting.")
}

test "unpicking gives back the floss and the pennies" {
  tab = open_game([], floss: [(:cream, 5)], pennies: 12)
  choose(tab, :sheep)
  click_square(tab, 50, 30)
  wait(2s)
  expect text_of(tab, "#spool-cream b") == "0" and text_of(tab, "#purse") == "2 pennies"
  tab.click("Unpick the sheep")
  expect text_of(tab, "#spool-cream b") == "5" and text_of(tab, "#purse") == "12 pennies"
}

test "a double click unpicks only one figure" {
  tab = open_game([planned(:sheep, 0, 0), planned(:poppy, 40, 0)])
  tab.double_click("Unpick the sheep")
  expect text_of(tab, ".queue b") == "Poppy"
}

test "lettering that runs out of floss waits for the heart, and is unpicked for all that it took" {
  set_time_limit(120s)
  the = Figure { ..planned_ornament(lettered("THE", :large, :blue), 0, 0), paid: 94 }
  tab = open_game([the, planned(:heart, 30, 0)], floss: [(:blue, 20), (:cream, 1), (:red, 26)])
  expect text_of(tab, ".short") == "27 short" and text_of(tab, "#spool-blue .short") == "27 short"
  wait(10s)
  expect text_of(tab, ".queue b") == "“THE”" and text_of(tab, ".count") == "20/47"
  expect text_of(tab, ".state") == "needs blue"
  tab.click("Unpick the lettering “THE”")
  expect text_of(tab, "#purse") == "94 pennies" and text_of(tab, "#spool-blue b") == "20"
  expect saved_game(tab).sampler.figures == [finished(:heart, 30, 0)]
}

test "the queue tells ornaments apart by their words or design, and has room for the widest" {
  widest = "W".repeat(24)
  tab = open_game([
    planned_ornament(lettered(widest, :small, :violet), 0, 0),
    planned_ornament(lettered("ADA", :large, :red), 0, 10),
    planned_ornament(bordered(:zigzag, 9, :down, :red), 0, 20),
    planned_ornament(bordered(:vine, 9, :down, :red), 9, 20),
  ])
  tab.resize(each(320, 1366), 768)
  expect text_of(tab, ".queue b") == "“{widest}” | “ADA” | Zigzag border | Vine border"
  expect not tab.overflows_horizontally(css(".queue"))
  tab.click("Unpick the zigzag border")
  expect text_of(tab, ".queue b") == "“{widest}” | “ADA” | Vine border"
}

test "a heart that's moved keeps the needle, and is finished before the lettering ahead of it" {
  set_time_limit(120s)
  the = Figure { ..planned_ornament(lettered("THE", :large, :blue), 0, 0), stitched: 20 }
  var sampler = sampler_of([the, planned(:heart, 20, 0)], floss: [(:cream, 1), (:red, 26)])
  for _ in 0..5 { expect sampler.stitch() == 1 }
  sampler.add_floss(:blue, 27)
  tab = open_game([])
  save_elsewhere(tab, Game(sampler: sampler))
  tab.click("Move the heart")
  click_square(tab, 43, 33)
  expect text_of(tab, ".state") == "waiting its turn | stitching in red"
  tab.click("Resume")
  wait(3500ms)
  expect text_of(tab, ".count") == "20/47 | 26/27"
  wait(250ms)
  expect saved_game(tab).sampler.figures == [the, finished(:heart, 40, 30)]
}
