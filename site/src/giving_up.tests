import json
import test_tabs { BrowserTab, css, wait }
import ./page_helpers {
  choose, hold_at, is_hurried, open_another_tab, open_cloth_a, open_paused, placements,
  save_elsewhere, text_of,
}
import ./rules/figure { Figure }
import ./rules/helpers { finished, game_of, planned }

with test_tabs

const both_will_go = "This sampler and the other tab's, with 11 finished figures, will both be gone for good. To keep either, save its picture first."

fn shows_finished(tab: BrowserTab, count: Int) -> Bool {
  tab.is_visible("The cloth, with {count.with_noun("finished figure", "finished figures")}")
}

// Both tabs have cloth A. The first also has a heart, which it couldn't save, and the second a
// poppy.
fn open_two_samplers() -> (BrowserTab, BrowserTab) {
  first = open_cloth_a(floss: [(:cream, 9), (:red, 60), (:green, 30), (:brown, 9)])
  first.set_storage_full(true)
  choose(first, :heart)
  for key in ["enter", "h", "p"] { first.press(key) }
  wait(2500ms)
  first.press("p")
  first.set_storage_full(false)

  second = open_another_tab()
  choose(second, :poppy)
  hold_at(second, planned(:poppy, 85, 3))
  for key in ["enter", "h"] { second.press(key) }
  wait(3500ms)
  first.click("Resume")
  expect text_of(first, "#guide").starts_with("This sampler isn't saved")
  expect shows_finished(first, 11) and shows_finished(second, 11)
  (first, second)
}

test "New cloth says so first when another tab's sampler would go too, and Cancel keeps both" {
  set_time_limit(120s)
  (first, second) = open_two_samplers()
  first.click("New cloth")
  expect first.is_visible(both_will_go)
  first.click("Cancel")
  wait(500ms)
  expect shows_finished(first, 11) and shows_finished(second, 11)
  expect placements(second)[10..] == [planned(:poppy, 85, 3).placement]

  first.click("New cloth")
  first.click("Start again")
  wait(500ms)
  expect shows_finished(first, 0) and shows_finished(second, 0)
  second.reload()
  expect placements(second).is_empty()
}

test "P asks what Resume asks in a tab that isn't saved, and Cancel leaves both as they were" {
  set_time_limit(120s)
  (first, second) = open_two_samplers()
  first.press("p")
  expect first.is_visible("Keep this sampler?")
  first.click("Cancel")
  wait(500ms)
  expect first.is_visible("Resume") and second.is_visible("Pause")
  expect placements(second)[10..] == [planned(:poppy, 85, 3).placement]

  first.press("p")
  first.click("Keep this one")
  expect first.is_visible("Pause") and placements(first)[10..] == [planned(:heart, 0, 0).placement]
}

test "New cloth in the saved tab leaves the sampler that another tab couldn't save" {
  set_time_limit(120s)
  (first, second) = open_two_samplers()
  second.click("New cloth")
  second.click("Start again")
  wait(500ms)
  expect shows_finished(second, 0) and shows_finished(first, 11)

  // The first tab looks at the save whenever it's used, and by then can't write over it.
  choose(second, :cornflower)
  second.press("enter")
  wait(3500ms)
  choose(first, :heart)
  first.click("Stitch here")
  expect shows_finished(second, 1) and shows_finished(first, 11)
}

const hen = finished(:hen, 0, 0)
const heart = finished(:heart, 20, 0)
const poppy = finished(:poppy, 40, 0)

test "New cloth names the saved sampler just if that would go too, even if this tab hasn't heard of it" {
  set_time_limit(120s)
  (cloth, figures, would_go): (Text, List<Figure>, Bool) = each(
    ("", [heart, poppy, planned(:sheep, 60, 0)], true),
    ("", [hen, heart], true),
    ("another", [heart, poppy], false),
  )
  tab = open_paused([hen])
  save_elsewhere(tab, game_of(figures), cloth: cloth, is_heard: false)
  tab.click("New cloth")
  expect tab.has_text(css("dialog"), "the other tab's, with 2 finished figures") == would_go
  tab.click("Start again")
  expect placements(tab).size == if would_go { 0 } else { 2 }
}

test "New cloth asks again if another tab changes what would be lost while it's asking" {
  set_time_limit(120s)
  (figures, cloth, question): (List<Figure>, Text, Text) = each(
    ([heart, poppy], "", "This sampler and the other tab's, with 2 finished figures"),
    ([hen, heart], "another", "This sampler will be gone"),
  )
  tab = open_paused([hen])
  tab.click("New cloth")
  save_elsewhere(tab, game_of(figures), cloth: cloth)
  tab.click("Start again")
  wait(1s)
  expect placements(tab).size == 2 and tab.has_text(css("dialog"), question)
  tab.click("Start again")
  expect placements(tab).is_empty()
}

test "Keep this one gives up a sampler that has grown behind the question, but not another cloth" {
  set_time_limit(120s)
  cloth = each("", "another")
  tab = open_paused([hen])
  save_elsewhere(tab, game_of([heart]))
  tab.press("p")
  save_elsewhere(tab, game_of([heart, poppy]), cloth: cloth)
  tab.click("Keep this one")
  expect placements(tab).size == if cloth == "" { 1 } else { 2 }
}

test "Cancel leaves a move in hand, and Start again empties the hand and plays on with Hurry" {
  tab = open_paused([finished(:sheep, 0, 0), planned(:heart, 45, 18)], pennies: 7)
  for button in ["Hurry", "Move the heart", "New cloth", "Cancel"] { tab.click(button) }
  expect tab.is_visible("Resume") and tab.is_visible("Move here")

  for button in ["New cloth", "Start again"] { tab.click(button) }
  wait(500ms)
  expect not tab.is_visible("Put back") and tab.count(css(".toast")) == 0
  expect tab.is_visible("Pause") and is_hurried(tab)
  expect text_of(tab, "#purse") == "60 pennies"
  expect text_of(tab, "#guide").starts_with("Start with a sheep")
}

test "New cloth stores the finished figures that it gives up, beside an older save's names" {
  tab = open_paused([])
  game = game_of([hen, planned(:heart, 45, 18)])
  older = json.fill(`{"game": ?, "cloth": "second", "given_up": ["first"]}`, game)
  tab.store(:local, "sampler", older, is_heard: false)
  tab.reload()
  for button in ["New cloth", "Start again"] { tab.click(button) }
  tab.reload()

  stored = json.parse(tab.stored(:local, "sampler") else "")
  expect stored.root().entries().map(entry => entry.name)
    == ["game", "tab", "cloth", "discards", "given_up"]
  expect not ["", "first", "second"].has(stored.at("cloth").text())
  expect stored.at("given_up").json() == `["first"]`
  expect stored.at("discards").json()
    == [
      `[{"cloth":"second","finished":[{"placement":`,
      `{"pattern":"hen","left":0,"top":0,"is_mirrored":false},"paid":0,"stitched":60}]}]`,
    ].join("")
}
