import test_tabs { BrowserTab, css, open_tab, wait }
import ./page_helpers { choose, hold_at, open_cloth_a, placements, text_of }
import ./rules/helpers { planned }

with test_tabs

const both_will_go = "This sampler and the other tab's, with 11 finished figures, will both be gone for good. To keep either, save its picture first."

fn has_finished(tab: BrowserTab, count: Int) -> Bool {
  tab.is_visible("The cloth, with {count.with_noun("finished figure", "finished figures")}")
}

// Both tabs have cloth A. The first also has a heart, which it couldn't save, and the second a
// poppy.
fn open_two_samplers() -> (BrowserTab, BrowserTab) {
  first = open_cloth_a(floss: [(:cream, 9), (:red, 60), (:green, 30), (:brown, 9)])
  first.set_storage_full(true)
  choose(first, :heart)
  for key in ["enter", "h", "p"] { first.press(key) }
  wait(2500ms)
  first.press("p")
  first.set_storage_full(false)

  second = open_tab("/")
  second.set_frame_rate(4)
  choose(second, :poppy)
  hold_at(second, planned(:poppy, 85, 3))
  for key in ["enter", "h"] { second.press(key) }
  wait(3500ms)
  first.click("Resume")
  expect text_of(first, "#guide").starts_with("This sampler isn't saved")
  expect has_finished(first, 11) and has_finished(second, 11)
  (first, second)
}

test "New cloth says so first when another tab's sampler would go too, and Cancel keeps both" {
  set_time_limit(120s)
  (first, second) = open_two_samplers()
  first.click("New cloth")
  expect first.is_visible(both_will_go)
  first.click("Cancel")
  wait(500ms)
  expect has_finished(first, 11) and has_finished(second, 11)
  expect placements(second)[10..] == [planned(:poppy, 85, 3).placement]

  first.click("New cloth")
  first.click("Start again")
  wait(500ms)
  expect has_finished(first, 0) and has_finished(second, 0)
  second.reload()
  expect placements(second).is_empty()
}

test "P asks what Resume asks in a tab that isn't saved, and Cancel leaves both as they were" {
  set_time_limit(120s)
  (first, second) = open_two_samplers()
  first.press("p")
  expect first.is_visible("Keep this sampler?")
  first.click("Cancel")
  wait(500ms)
  expect first.is_visible("Resume") and second.is_visible("Pause")
  expect placements(second)[10..] == [planned(:poppy, 85, 3).placement]

  first.press("p")
  first.click("Keep this one")
  expect first.is_visible("Pause") and placements(first)[10..] == [planned(:heart, 0, 0).placement]
}

test "New cloth in the saved tab leaves the sampler that another tab couldn't save" {
  set_time_limit(120s)
  (first, second) = open_two_samplers()
  second.click("New cloth")
  second.click("Start again")
  wait(500ms)
  expect has_finished(second, 0) and has_finished(first, 11)

  // The first tab looks at the save whenever it's used, and by then can't write over it.
  choose(second, :cornflower)
  second.press("enter")
  wait(3500ms)
  choose(first, :heart)
  first.click("Stitch here")
  expect has_finished(second, 1) and has_finished(first, 11)
}
