// The hoop holds the game that's being played. The page never has a game of its own to replace, so
// every way of changing cloths is a method here.
import json { Json }
import ./figure { Figure, Placement }
import ./game { Game, News, Refusal }
import ./sampler { Sampler, keeps_finished }

// A sampler that the player has said yes to losing. Its cloth's name wouldn't be enough, since two
// tabs can begin with one cloth and finish different figures on it.
pub data Discard { cloth: Text, finished: List<Figure> }

Discard is Json

// A save names its tab, so that other tabs hear of it even if the game hasn't changed. It also
// names its cloth, and the samplers that were given up for it. That's how another tab tells a new
// cloth that was asked for from one that was started because the save had gone missing.
pub data Save {
  game: Game,
  tab: Text = "",
  cloth: Text = "",
  discards: List<Discard> = [],
  // Older saves have just the names of the cloths that were given up. Nothing adds to these.
  given_up: List<Text> = [],
}

Save is Json

pub fn Save.finished(self) -> List<Figure> {
  @game.sampler.figures.filter(figure => figure.is_finished())
}

fn Save.is_among(self, figures: [Figure]) -> Bool {
  @game.sampler.figures.all(figure => not figure.is_finished() or figures.has(figure))
}

// Whether the player gave up another save's sampler, with every figure that's finished in it.
pub fn Save.has_given_up(self, other: Save) -> Bool {
  @given_up.has(other.cloth)
    or @discards.any(discard => discard.cloth == other.cloth and other.is_among(discard.finished))
}

pub fn Save.may_replace(self, other: Save) -> Bool {
  claim result == (keeps_finished(other.game.sampler, @game.sampler) or @has_given_up(other))

  other.is_among(@game.sampler.figures) or @has_given_up(other)
}

pub data WouldLoseFigures {}

pub type Hoop {
  pub readonly game: Game,
  pub readonly cloth: Text,
  discards: List<Discard>,
  given_up: List<Text>,
}
  claim every method except [start_again, keep_instead_of, follow] {
    keeps_finished(old @game.sampler, @game.sampler)
      and @cloth == old @cloth
      and identical(@discards, old @discards)
      and @given_up == old @given_up
  }
  // Whatever happens, a finished figure is lost only with a sampler that the player has given up.
  claim every method {
    keeps_finished(old @game.sampler, @game.sampler) or @to_save("").has_given_up(old @to_save(""))
  }

pub fn Hoop.new(take save: Save) -> Hoop {
  claim identical(result.to_save(save.tab), save)

  Hoop { game: save.game, cloth: save.cloth, discards: save.discards, given_up: save.given_up }
}

pub fn Hoop.to_save(self, tab: Str) -> Save {
  Save { game: @game, tab, cloth: @cloth, discards: @discards, given_up: @given_up }
}

// Writes this game over what's saved, unless that would lose a finished figure from a sampler that
// wasn't given up.
pub fn Hoop.write_over(self, edit save: Save, tab: Str) {
  claim succeeds
    == (keeps_finished(old save.game.sampler, @game.sampler)
      or @to_save(tab).has_given_up(old save))
  claim if succeeds { identical(save, @to_save(tab)) } else { identical(save, old save) }

  ours = @to_save(tab)
  if not ours.may_replace(save) { fail WouldLoseFigures {} }
  save = ours
}

// These four do just what the game's own methods do, so its claims hold of them too.
pub fn Hoop.buy(edit self, placement: Placement) -> Refusal? {
  claim identical((@game, result), after_buying(old @game, placement))

  @game.buy(placement)
}

pub fn Hoop.move(edit self, from: Placement, to: Placement) -> Bool {
  claim identical((@game, result), after_moving(old @game, from, to))

  @game.move(from, to)
}

pub fn Hoop.unpick(edit self, placement: Placement) -> Figure? {
  claim identical((@game, result), after_unpicking(old @game, placement))

  @game.unpick(placement)
}

pub fn Hoop.tick(edit self) -> News {
  claim identical((@game, result), after_tick(old @game))

  @game.tick()
}

// A claim can't call a method that edits, so these make each call on a copy.
fn after_buying(take game: Game, placement: Placement) -> (Game, Refusal?) {
  refusal = game.buy(placement)
  (game, refusal)
}

fn after_moving(take game: Game, from: Placement, to: Placement) -> (Game, Bool) {
  has_moved = game.move(from, to)
  (game, has_moved)
}

fn after_unpicking(take game: Game, placement: Placement) -> (Game, Figure?) {
  figure = game.unpick(placement)
  (game, figure)
}

fn after_tick(take game: Game) -> (Game, News) {
  news = game.tick()
  (game, news)
}

// A yes reaches no further than the sampler that it was about. Whatever another tab may have, if
// it was safe before the yes, it's still safe unless all its finished figures are in that sampler.
spec fn gives_up_only(asked_about: Sampler, before: Save, after: Save) -> Bool {
  every other: Save {
    if after.may_replace(other) {
      before.may_replace(other) or keeps_finished(other.game.sampler, asked_about)
    }
  }
}

fn discard_of(save: Save) -> Discard {
  claim result.cloth == save.cloth and save.is_among(result.finished)
  claim every figure in result.finished { save.game.sampler.figures.has(figure) }

  Discard { cloth: save.cloth, finished: save.finished() }
}

// Gives up this cloth for a bare one, whose name no other cloth may have.
pub fn Hoop.start_again(edit self, cloth: Str) {
  claim @cloth == cloth and @given_up == old @given_up
  claim @discards == old @discards + [discard_of(old @to_save(""))]
  claim gives_up_only(old @game.sampler, old @to_save(""), @to_save(""))

  @discards.push(discard_of(@to_save("")))
  @cloth = cloth
  @game = Game()
}

// Gives up a saved cloth for this one. That may be this same cloth gone another way, so this one
// takes a new name.
pub fn Hoop.keep_instead_of(edit self, save: Save, cloth: Str) {
  claim identical(@game, old @game)
  claim @cloth == cloth and @given_up == old @given_up
  claim @discards == old @discards + [discard_of(save)] and @to_save("").has_given_up(save)
  claim gives_up_only(save.game.sampler, old @to_save(""), @to_save(""))

  @discards.push(discard_of(save))
  @cloth = cloth
}

// Takes up the game that another tab has saved. It returns false if that would lose a finished
// figure from a sampler that wasn't given up.
pub fn Hoop.follow(edit self, save: Save) -> Bool {
  claim result
    == (keeps_finished(old @game.sampler, save.game.sampler)
      or save.has_given_up(old @to_save(save.tab)))
  claim if result { identical(@to_save(save.tab), save) } else { identical(self, old self) }

  if not save.may_replace(@to_save(save.tab)) { return false }
  self = Hoop {
    game: save.game,
    cloth: save.cloth,
    discards: save.discards,
    given_up: save.given_up,
  }

  true
}
