// The hoop holds the game that's being played. The page never has a game of its own to replace, so
// every way of changing cloths is a method here.
import json { Json }
import ./figure { Figure, Placement }
import ./game { Game, News, Refusal }
import ./sampler { Sampler, keeps_finished }

// A sampler that the player has said yes to losing. Its cloth's name wouldn't be enough, since two
// tabs can begin with one cloth and finish different figures on it.
pub data Discard { cloth: Text, finished: List<Figure> }

Discard is Json

// A save names its tab, so that other tabs hear of it even if the game hasn't changed. It also
// names its cloth, and the samplers that were given up for it. That's how another tab tells a new
// cloth that was asked for from one that was started because the save had gone missing.
pub data Save {
  game: Game,
  tab: Text = "",
  cloth: Text = "",
  discards: List<Discard> = [],
  // An older save gave up a whole cloth by its name. These are kept, but nothing adds to them.
  legacy_discards: List<Text> = [],
}

Save is Json { legacy_discards as "given_up" }

pub fn Save.finished(self) -> List<Figure> {
  @game.sampler.figures.filter(figure => figure.is_finished())
}

// Whether every figure that's finished in this save is one of these.
fn Save.has_finished_only(self, figures: [Figure]) -> Bool {
  @game.sampler.figures.all(figure => not figure.is_finished() or figures.has(figure))
}

// Whether the player gave up another save's sampler, with every figure that's finished in it.
pub fn Save.has_given_up(self, other: Save) -> Bool {
  @legacy_discards.has(other.cloth)
    or @discards.any(
      discard => discard.cloth == other.cloth and other.has_finished_only(discard.finished)
    )
}

pub fn Save.may_replace(self, other: Save) -> Bool {
  claim result == (keeps_finished(other.game.sampler, @game.sampler) or @has_given_up(other))

  other.has_finished_only(@game.sampler.figures) or @has_given_up(other)
}

pub data WouldLoseFigures {}

// `work` is the game in play, with all that's saved beside it. It still names the tab whose save it
// was taken from, so it's written through `to_save`.
pub type Hoop { pub readonly work: Save }
  claim every method except [start_again, keep_instead_of, follow] {
    keeps_finished(old @work.game.sampler, @work.game.sampler)
      and identical(@work, Save { ..old @work, game: @work.game })
  }
  // Whatever happens, a finished figure is lost only with a sampler that the player has given up.
  claim every method {
    keeps_finished(old @work.game.sampler, @work.game.sampler) or @work.has_given_up(old @work)
  }

pub fn Hoop.new(take save: Save) -> Hoop {
  claim identical(result.work, save)

  Hoop { work: save }
}

pub fn Hoop.to_save(self, tab: Str) -> Save {
  claim result.tab == tab and identical(Save { ..result, tab: @work.tab }, @work)

  Save { ..@work, tab }
}

// Writes this game over what's saved, unless that would lose a finished figure from a sampler that
// wasn't given up.
pub fn Hoop.write_over(self, edit save: Save, tab: Str) {
  claim succeeds
    == (keeps_finished(old save.game.sampler, @work.game.sampler) or @work.has_given_up(old save))
  claim if succeeds { identical(save, @to_save(tab)) } else { identical(save, old save) }

  if not @work.may_replace(save) { fail WouldLoseFigures {} }
  save = @to_save(tab)
}

// These four do just what the game's own methods do, so its claims hold of them too.
pub fn Hoop.buy(edit self, placement: Placement) -> Refusal? {
  claim identical((@work.game, result), after_buying(old @work.game, placement))

  @work.game.buy(placement)
}

pub fn Hoop.move(edit self, from: Placement, to: Placement) -> Refusal? {
  claim identical((@work.game, result), after_moving(old @work.game, from, to))

  @work.game.move(from, to)
}

pub fn Hoop.unpick(edit self, placement: Placement) -> Figure? {
  claim identical((@work.game, result), after_unpicking(old @work.game, placement))

  @work.game.unpick(placement)
}

pub fn Hoop.tick(edit self) -> News {
  claim identical((@work.game, result), after_tick(old @work.game))

  @work.game.tick()
}

// A claim can't call a method that edits, so these make each call on a copy.
fn after_buying(take game: Game, placement: Placement) -> (Game, Refusal?) {
  refusal = game.buy(placement)
  (game, refusal)
}

fn after_moving(take game: Game, from: Placement, to: Placement) -> (Game, Refusal?) {
  refusal = game.move(from, to)
  (game, refusal)
}

fn after_unpicking(take game: Game, placement: Placement) -> (Game, Figure?) {
  figure = game.unpick(placement)
  (game, figure)
}

fn after_tick(take game: Game) -> (Game, News) {
  news = game.tick()
  (game, news)
}

// A yes reaches no further than the sampler that it was about. Whatever another tab may have, if
// it was safe before the yes, it's still safe unless all its finished figures are in that sampler.
spec fn gives_up_only(asked_about: Sampler, before: Save, after: Save) -> Bool {
  every other: Save {
    if after.may_replace(other) {
      before.may_replace(other) or keeps_finished(other.game.sampler, asked_about)
    }
  }
}

fn discard_of(save: Save) -> Discard {
  claim result.cloth == save.cloth and save.has_finished_only(result.finished)
  claim every figure in result.finished { save.game.sampler.figures.has(figure) }

  Discard { cloth: save.cloth, finished: save.finished() }
}

// Gives up this cloth for a bare one, whose name no other cloth may have.
pub fn Hoop.start_again(edit self, cloth: Str) {
  claim @work.cloth == cloth and @work.legacy_discards == old @work.legacy_discards
  claim @work.discards == old @work.discards + [discard_of(old @work)]
  claim gives_up_only(old @work.game.sampler, old @work, @work)

  @work.discards.push(discard_of(@work))
  @work.cloth = cloth
  @work.game = Game()
}

// Gives up a saved cloth for this one. That may be this same cloth gone another way, so this one
// takes a new name.
pub fn Hoop.keep_instead_of(edit self, save: Save, cloth: Str) {
  claim identical(@work.game, old @work.game)
  claim @work.cloth == cloth and @work.legacy_discards == old @work.legacy_discards
  claim @work.discards == old @work.discards + [discard_of(save)] and @work.has_given_up(save)
  claim gives_up_only(save.game.sampler, old @work, @work)

  @work.discards.push(discard_of(save))
  @work.cloth = cloth
}

// Takes up the game that another tab has saved. It returns false if that would lose a finished
// figure from a sampler that wasn't given up.
pub fn Hoop.follow(edit self, save: Save) -> Bool {
  claim result
    == (keeps_finished(old @work.game.sampler, save.game.sampler) or save.has_given_up(old @work))
  claim if result { identical(@work, save) } else { identical(self, old self) }

  if not save.may_replace(@work) { return false }
  @work = save
  true
}
