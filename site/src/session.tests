import test_tabs { open_tab, wait }
import ./page_helpers { open_game, saved_game, text_of }
import ./rules/helpers { finished, planned }

with test_tabs

test "the needle stops while the game is paused, and its work outlasts a reload" {
  tab = open_game([planned(:sheep, 0, 0)], floss: [(:cream, 62)])
  wait(2s)
  tab.click("Pause")
  stitched = saved_game(tab).sampler.figures[0].stitched
  expect 10 <= stitched <= 12
  wait(5s)
  tab.reload()
  tab.click("Pause")
  expect saved_game(tab).sampler.figures[0].stitched == stitched
}

test "only one of two tabs plays at a time, and the other carries on from its stitches" {
  set_time_limit(120s)
  first = open_game([planned(:sheep, 0, 0)], floss: [(:cream, 62)])
  wait(2s)
  second = open_tab("/")
  second.set_frame_rate(4)
  wait(3s)
  expect first.is_visible("Resume") and second.is_visible("Pause")

  stitched = saved_game(first).sampler.figures[0].stitched
  first.click("Resume")
  wait(2s)
  expect first.is_visible("Pause") and second.is_visible("Resume")
  expect stitched >= 18 and saved_game(first).sampler.figures[0].stitched >= stitched + 6
}

test "a saved game that breaks the rules is set aside, and the player is told" {
  tab = open_game([finished(:sheep, 0, 0), finished(:hen, 40, 0)])
  overlapping = (tab.stored(:local, "sampler") else "").replace(`"left":40`, `"left":4`)
  tab.store(:local, "sampler", overlapping, is_heard: false)
  tab.reload()
  expect tab.is_visible("The saved sampler couldn't be read, so this is a new cloth.")
  expect text_of(tab, "#purse") == "60 pennies"
  expect tab.stored(:local, "sampler.unread") == overlapping
}

test "finishing a supplier says which patterns it has put on sale" {
  tab = open_game(
    [finished(:sheep, 0, 0), Figure { ..planned(:wheel, 20, 0), stitched: 69 }],
    floss: [(:blue, 1)],
  )
  wait(1s)
  expect tab.is_visible("Now on sale: sheep.")
}

test "the cloth in play isn't lost when its save is erased, or there's no room to save it" {
  tab = open_game([finished(:hen, 0, 0)])
  tab.store(:local, "sampler", none)
  tab.set_storage_full(true)
  wait(4.3s)
  expect text_of(tab, "#purse") == "3 pennies"
  tab.set_storage_full(false)
  wait(2s)
  expect saved_game(tab).sampler.figures == [finished(:hen, 0, 0)]
}
