// The game that's being played, and keeping it in the browser.
//
// It's kept in two places, which every tab shares. The save is written at each change and every
// second. The spare copy outlasts a crash, and is written at each last stitch and whenever a
// sampler is given up.
//
// One rule keeps tabs in step: no game takes the place of another if that would lose a finished
// figure, unless the player has given that sampler up. So when a tab finds that another has saved,
// it pauses and follows the other's game if it can. If it can't, it saves its own game back. If it
// can do neither, it's apart, until the player gives up one of the two in giving_up.stet.
import json
import page
import router
import storage
import widgets/toasts
import ./cheering
import ./rules/figure { Placement }
import ./rules/game { Game, Refusal, ticks_a_second }
import ./rules/hoop { Hoop, Save, WouldLoseFigures }

const save_key = "sampler"

// It has no finished figure, so any game may take its place.
const nothing_saved = Save { game: Game() }

var this_tab = page.uuid()

// With no save, the page starts a new cloth, which takes this tab's name.
live saved = storage.slot(
  save_key,
  Save { ..nothing_saved, cloth: @this_tab },
  on.outside_change: hear_other_tab(),
)

// A browser that's killed can lose a minute of saves, but not in this area. What the crash took
// from it comes back a moment after the page opens, so it mustn't be written as the page opens.
live spare =
  storage.slot("spare", nothing_saved, area: :unsent, on.outside_change: recover_figures())

var hoop = Hoop(@saved.value)

// The player can pause the game, and so can another tab, by saving.
pub var is_paused = false

// Whether this cloth and the saved one each have a finished figure that the other lacks, so that
// this one isn't saved.
pub var is_apart = false

pub live game = @hoop.work.game
pub live cloth = @hoop.work.cloth
pub live figures = @game.sampler.figures
pub live plots = @figures.map(figure => figure.plot())
pub live under_needle = @game.sampler.next_figure().map(at => @figures[at])

pub fn buy(placement: Placement) -> Refusal? {
  refusal = @hoop.buy(placement)
  save()
  refusal
}

pub fn move(from: Placement, to: Placement) -> Refusal? {
  claim after Hoop.move(_, _, _) returned _ { save called }

  refusal = @hoop.move(from, to)
  save()
  refusal
}

pub fn unpick(placement: Placement) {
  _ = @hoop.unpick(placement)
  save()
}

pub fn tick() {
  // Every last stitch is saved with a spare copy, however many came before it.
  claim after Hoop.tick(_) returned news {
    if news.stitched is some(figure) and figure.is_finished() { save_with_spare called }
  }

  news = @hoop.tick()
  for harvest in news.harvests { cheering.show_harvest(harvest) }
  if news.stitched is some(figure) and figure.is_finished() {
    cheering.celebrate(figure, @figures)
    save_with_spare()
  } else if @game.ticks % ticks_a_second == 0 {
    save()
  }
}

// The save pauses any other tab, so that only one plays.
pub fn toggle_pause() {
  @is_paused = not @is_paused
  save()
}

// Gives up this sampler for a bare cloth. `along_with` is the saved one, if that's to go too.
pub fn start_again(along_with: Save?) {
  claim after Hoop.start_again(_, _) returned _ { save_with_spare called }

  @hoop.start_again(page.uuid())

  // The other has a finished figure that this one lacked, so it wasn't given up with it. Unless the
  // bare cloth is kept in its place, it couldn't be saved over, and this tab would follow it.
  if along_with is some(other) { @hoop.keep_instead_of(other, page.uuid()) }
  cheering.clear()
  @is_paused = false
  save_with_spare()
}

// Gives up another tab's sampler, and plays on with this one.
pub fn keep_instead_of(other: Save) {
  claim after Hoop.keep_instead_of(_, _, _) returned _ { save_with_spare called }

  @hoop.keep_instead_of(other, page.uuid())
  @is_paused = false
  save_with_spare()
}

// The slot's own value may be behind, since it stops hearing other tabs once a save has failed.
pub fn newest_save() -> Save? { json.try_decode<Save>(try Storage.get(:local, save_key)) }

// The saved sampler, if another tab has finished a figure on this same cloth that this one lacks.
pub fn other_on_this_cloth() -> Save? {
  other = try newest_save()
  if other.cloth == @cloth and not @hoop.work.may_replace(other) { other } else { none }
}

// Writes this game over the save, or else yields to the tab whose finished figure that would lose.
fn save() {
  var newest = newest_save() else nothing_saved
  @hoop.write_over(edit newest, @this_tab) catch WouldLoseFigures(_) { return yield_to_other_tab() }
  @saved.set(newest)
  @is_apart = false
}

// Saves, and writes the spare copy too. That's for what a crash mustn't undo: a figure that's just
// been finished, or a sampler that's just been given up, which could come back from the old copy.
fn save_with_spare() {
  save()
  if not @is_apart { @spare.set(@hoop.to_save(@this_tab)) }
}

// A tab that has finished more than the other saves its own game back, and the other follows that.
fn hear_other_tab() {
  yield_to_other_tab()
  if @is_apart { save() }
}

// If two tabs both played on, each would save over the other's stitches.
fn yield_to_other_tab() {
  other = newest_save() else return
  @is_apart = not @hoop.follow(other)
  @is_paused = true
  cheering.clear()
}

// Takes up the spare copy, if it has a finished figure that the save has lost.
fn recover_figures() {
  newest = newest_save() else nothing_saved
  if not newest.may_replace(@spare.value) and @hoop.follow(@spare.value) { save() }
}

task open_cloth {
  was_unreadable = @saved.is_unreadable
  recover_figures()
  if was_unreadable {
    outcome = if @figures.is_empty() {
      "this is a new cloth"
    } else {
      "it's gone back to its last finished figure"
    }

    toasts.show("The saved sampler couldn't be read, so {outcome}.", kind: :error, duration: 0s)
  }

  // The tab that started last is the one that plays.
  save()
}

task guard_unsaved_cloth {
  run while @is_apart

  await router.ask_before_leaving("This sampler isn't saved. Leave it?")
}
