import test_tabs { BrowserTab, becomes_true, wait }
import ./page_helpers {
  choose, is_hurried, open_another_tab, open_game, open_paused, placements, rows_shown,
  save_elsewhere, save_spare_elsewhere, saved_game, small_the, text_of,
}
import ./rules/figure { Figure }
import ./rules/helpers { finished, finished_ornament, game_of, lettered, planned, planned_ornament }

with test_tabs

test "a reload forgets the hand, the pause, Hurry and the zoom" {
  heart = planned(:heart, 45, 18)
  tab = open_paused([heart])
  for button in ["Hurry", "Zoom in", "Move the heart"] { tab.click(button) }
  tab.press("right")
  expect tab.is_visible("Put back") and is_hurried(tab) and tab.is_enabled("Zoom out")

  tab.reload()
  expect placements(tab) == [heart.placement] and not tab.is_visible("Put back")
  expect tab.is_visible("Pause") and not is_hurried(tab) and tab.is_disabled("Zoom out")
}

test "only one of two tabs plays at a time, and the other carries on from its stitches" {
  set_time_limit(120s)
  first = open_game([planned(:sheep, 0, 0)], floss: [(:cream, 62)])
  wait(2s)
  second = open_another_tab()
  wait(3s)
  expect first.is_visible("Resume") and second.is_visible("Pause")

  stitched = saved_game(first).sampler.figures[0].stitched
  first.click("Resume")
  wait(2s)
  expect first.is_visible("Pause") and second.is_visible("Resume")
  expect stitched >= 18 and saved_game(first).sampler.figures[0].stitched >= stitched + 6
}

test "a saved game that breaks the rules is set aside, and the player is told" {
  tab = open_game([finished(:sheep, 0, 0), finished(:hen, 40, 0)])
  overlapping = (tab.stored(:local, "sampler") else "").replace(`"left":40`, `"left":4`)
  tab.store(:local, "sampler", overlapping, is_heard: false)
  tab.reload()
  expect tab.is_visible("The saved sampler couldn't be read, so this is a new cloth.")
  expect text_of(tab, "#purse") == "60 pennies"
  expect tab.stored(:local, "sampler.unread") == overlapping
}

test "the cloth in play isn't lost when its save is erased, or there's no room to save it" {
  tab = open_game([finished(:hen, 0, 0)])
  tab.store(:local, "sampler", none)
  tab.set_storage_full(true)
  wait(4.3s)
  expect text_of(tab, "#purse") == "3 pennies"
  tab.set_storage_full(false)
  wait(2s)
  expect saved_game(tab).sampler.figures == [finished(:hen, 0, 0)]
}

// Opens a second tab, and gives the first time to hear of it.
fn join_in_another_tab() -> BrowserTab {
  tab = open_another_tab()
  wait(500ms)
  tab
}

test "a tab that opens on an erased or unreadable save doesn't take away the cloth in play" {
  set_time_limit(120s)
  first = open_game([finished(:hen, 0, 0)])
  first.click("Pause")
  first.store(:local, "sampler", each(none, some("not a game")))
  second = join_in_another_tab()
  expect first.is_visible("The cloth, with 1 finished figure")
  expect second.is_visible("The cloth, with 1 finished figure")

  first.click("Resume")
  wait(500ms)
  expect second.is_visible("The cloth, with 1 finished figure")
  expect saved_game(second).sampler.figures == [finished(:hen, 0, 0)]
  first.click("Pause")
  expect text_of(first, "#guide") == "The needle and every figure are paused."
}

test "a figure that couldn't be saved isn't undone by a tab that opens on the older save" {
  set_time_limit(120s)
  first = open_game([planned(:heart, 0, 0)], floss: [(:cream, 1), (:red, 26)])
  first.set_storage_full(true)
  wait(5s)
  first.click("Pause")
  first.set_storage_full(false)
  second = join_in_another_tab()
  expect second.is_visible("The cloth, with 0 finished figures")
  expect first.is_visible("The cloth, with 1 finished figure")
  first.click("Resume")
  wait(500ms)
  expect second.is_visible("The cloth, with 1 finished figure")
}

test "a cloth outlasts its tab, although another tab opened on an erased save" {
  set_time_limit(120s)
  first = open_game([finished(:hen, 0, 0)])
  first.click("Pause")
  first.store(:local, "sampler", none)
  second = join_in_another_tab()
  first.close()
  second.reload()
  expect saved_game(second).sampler.figures == [finished(:hen, 0, 0)]
}

test "a tab that has missed another's save takes up its figures, and doesn't save over them" {
  tab = open_game([finished(:hen, 0, 0)])
  save_elsewhere(tab, game_of([finished(:hen, 0, 0), finished(:heart, 20, 0)]), is_heard: false)
  wait(2s)
  expect placements(tab).size == 2 and tab.is_visible("The cloth, with 2 finished figures")
}

test "of two cloths with finished figures, Resume gives up the saved one only after a yes" {
  set_time_limit(120s)
  first = open_game([finished(:hen, 0, 0)])
  first.click("Pause")

  // It's another cloth, or else this one gone another way.
  other = game_of([finished(:heart, 20, 0), finished(:poppy, 40, 0)])
  save_elsewhere(first, other, cloth: each("another", ""), is_heard: false)
  second = join_in_another_tab()
  first.click("Resume")
  expect placements(first).size == 2
  first.click("Cancel")
  wait(2s)
  expect placements(first).size == 2 and first.is_visible("Resume") and second.is_visible("Pause")

  first.click("Resume")
  first.click("Keep this one")
  wait(2s)
  expect saved_game(first).sampler.figures == [finished(:hen, 0, 0)]
  expect first.is_visible("Pause") and second.is_visible("The cloth, with 1 finished figure")
}

test "a tab whose cloth isn't saved says so, and saves it once the other cloth is given up" {
  set_time_limit(120s)
  first = open_game([finished(:hen, 0, 0), planned(:sheep, 40, 20)])
  first.click("Pause")
  save_elsewhere(first, game_of([finished(:heart, 20, 0)]), cloth: "another", is_heard: false)
  second = join_in_another_tab()
  expect text_of(first, "#guide")
    == "This sampler isn't saved, since another tab has saved a different one. Resume to keep this one."
  first.click("Unpick the sheep")
  expect saved_game(first).sampler.figures == [finished(:heart, 20, 0)]

  // A yes in the second tab is about that tab's own cloth.
  second.click("New cloth")
  second.click("Start again")
  wait(500ms)
  expect first.is_visible("The cloth, with 1 finished figure")
  expect saved_game(first).sampler.figures == [finished(:hen, 0, 0)]
}

test "the browser asks before leaving only if the cloth isn't saved" {
  tab = open_game([finished(:hen, 0, 0)])
  tab.click("Hurry")
  tab.reload()
  expect tab.browser_messages().is_empty()
  save_elsewhere(tab, game_of([finished(:heart, 20, 0)]), cloth: "another", is_heard: false)
  tab.click("Pause")
  tab.reload()
  expect tab.browser_messages() == ["Leave site?"]
}

test "a new cloth that's agreed to in one tab replaces the old one in the other" {
  set_time_limit(120s)
  first = open_game([finished(:hen, 0, 0)])
  second = join_in_another_tab()
  second.click("New cloth")
  second.click("Start again")
  wait(500ms)
  expect first.is_visible("The cloth, with 0 finished figures")
  first.click("Resume")
  expect saved_game(first).sampler.figures.is_empty()
}

test "a figure is saved at its last stitch, without waiting for the next second" {
  tab = open_game([Figure { ..planned(:heart, 0, 0), stitched: 26 }], floss: [(:red, 1)])
  wait(750ms)
  kept = saved_game(tab)
  expect kept.ticks == 4 and kept.sampler.figures == [finished(:heart, 0, 0)]
}

test "a finished figure outlasts a crash that undoes the latest saves" {
  tab = open_game([planned(:heart, 0, 0)], floss: [(:cream, 1), (:red, 26)])
  on_disk = tab.stored(:local, "sampler")
  wait(5s)
  tab.store(:local, "sampler", on_disk, is_heard: false)
  tab.reload()
  expect saved_game(tab).sampler.figures == [finished(:heart, 0, 0)] and tab.is_visible("Pause")
}

test "a later figure outlasts a crash as the first does" {
  set_time_limit(120s)
  tab = open_game([planned(:heart, 0, 0), planned(:heart, 20, 0)], floss: [(:cream, 2), (:red, 52)])
  expect becomes_true(6s, () => tab.is_visible("The cloth, with 1 finished figure"))
  on_disk = tab.stored(:local, "sampler")
  expect becomes_true(6s, () => tab.is_visible("The cloth, with 2 finished figures"))
  tab.store(:local, "sampler", on_disk, is_heard: false)
  tab.reload()
  expect saved_game(tab).sampler.figures == [finished(:heart, 0, 0), finished(:heart, 20, 0)]
}

fn finish_a_heart() -> BrowserTab {
  tab = open_game(
    [Figure { ..planned(:heart, 0, 0), stitched: 26 }],
    floss: [(:red, 1)],
    pennies: 10,
  )
  wait(750ms)
  tab
}

test "the spare copy is taken up even if it comes back after the page has opened" {
  tab = open_game([planned(:heart, 0, 0)])
  save_spare_elsewhere(tab, game_of([finished(:heart, 0, 0)]))
  expect saved_game(tab).sampler.figures == [finished(:heart, 0, 0)] and tab.is_visible("Pause")
}

test "the spare copy stands in for a save that can't be read, and the player is told" {
  tab = finish_a_heart()
  tab.store(:local, "sampler", "not a game", is_heard: false)
  tab.reload()
  expect tab.is_visible(
    "The saved sampler couldn't be read, so it's gone back to its last finished figure."
  )
  expect placements(tab).size == 1 and tab.stored(:local, "sampler.unread") == "not a game"
}

test "a cloth that's kept in place of another outlasts an erased save, and the other stays gone" {
  set_time_limit(120s)
  tab = finish_a_heart()
  other = game_of([finished(:hen, 40, 0)])
  save_elsewhere(tab, other, cloth: "another")
  save_spare_elsewhere(tab, other, cloth: "another")
  tab.click("Resume")
  tab.click("Keep this one")
  tab.store(:local, "sampler", none, is_heard: false)
  tab.reload()
  expect saved_game(tab).sampler.figures == [finished(:heart, 0, 0)]
}

test "after a crash back to any earlier save, or an erasure, every finished figure comes back" {
  set_time_limit(120s)
  hearts = [0, 20, 40].map(left => Figure { ..planned(:heart, left, 0), stitched: 21 })
  tab = open_game([finished(:hen, 0, 30)] + hearts, floss: [(:red, 18)])
  var saves: List<Text?> = [none]
  for _ in 0..8 {
    saves.push(tab.stored(:local, "sampler"))
    wait(500ms)
  }

  stitched = saved_game(tab).sampler.figures
  expect stitched.all(figure => figure.is_finished())
  for save in saves {
    tab.store(:local, "sampler", save, is_heard: false)
    tab.reload()
    expect saved_game(tab).sampler.figures == stitched
  }
}

test "the spare copy undoes neither a later purchase nor a new cloth" {
  set_time_limit(120s)
  tab = finish_a_heart()
  choose(tab, :sheep)
  tab.click("Stitch here")
  tab.reload()
  expect placements(tab).size == 2
  tab.click("New cloth")
  tab.click("Start again")
  tab.store(:local, "sampler", none, is_heard: false)
  tab.reload()
  expect placements(tab).is_empty()
}

test "a tab goes on playing after it finishes a figure that another tab is following" {
  set_time_limit(120s)
  first = open_game([planned(:heart, 0, 0)], floss: [(:cream, 1), (:red, 26)])
  second = join_in_another_tab()
  wait(6s)
  expect first.is_visible("The cloth, with 1 finished figure") and second.is_visible("Pause")
}

test "what's unpicked or bought during a pause is saved" {
  tab = open_game([planned(:poppy, 0, 0)], pennies: 10)
  tab.click("Pause")
  tab.click("Unpick the poppy")
  expect placements(tab).is_empty()
  choose(tab, :sheep)
  tab.click("Stitch here")
  expect placements(tab).size == 1 and saved_game(tab).pantry.pennies == 0
}

test "a save whose lettering overlaps a figure is refused as unreadable" {
  tab = open_game([finished(:sheep, 0, 0), finished_ornament(lettered("THE", :small, :red), 14, 0)])
  expect tab.is_visible("The cloth, with 2 finished figures")
  overlapping = (tab.stored(:local, "sampler") else "").replace(`"left":14`, `"left":13`)
  tab.store(:local, "sampler", overlapping, is_heard: false)
  tab.reload()
  expect tab.is_visible("The saved sampler couldn't be read, so this is a new cloth.")
}

test "lettering that's finished in one tab shows in the other, and outlasts a crash in both" {
  set_time_limit(120s)
  the = lettered("THE", :small, :red)
  first = open_game([planned_ornament(the, 45, 20)], floss: [(:red, 29)])
  on_disk = first.stored(:local, "sampler")
  second = join_in_another_tab()
  wait(6s)
  expect rows_shown(first, planned_ornament(the, 45, 20).plot(), :red) == small_the
  first.close()
  second.store(:local, "sampler", on_disk, is_heard: false)
  second.reload()
  expect saved_game(second).sampler.figures == [finished_ornament(the, 45, 20)]
}
