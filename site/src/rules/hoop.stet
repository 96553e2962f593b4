// The hoop holds the game that's being played. The page never has a game of its own to replace, so
// every way of changing cloths is a method here.
import ./figure { Figure, Placement }
import ./game { Game, News, Refusal }
import ./sampler { keeps_finished }

pub type Hoop { pub readonly game: Game }
  claim every method except [start_again, follow] {
    keeps_finished(old @game.sampler, @game.sampler)
  }

pub fn Hoop.new(take game: Game) -> Hoop { Hoop { game } }

pub fn Hoop.buy(edit self, placement: Placement) -> Refusal? { @game.buy(placement) }

pub fn Hoop.unpick(edit self, placement: Placement) -> Figure? { @game.unpick(placement) }

pub fn Hoop.tick(edit self) -> News { @game.tick() }

pub fn Hoop.start_again(edit self) { @game = Game() }

// Takes up the game that another tab has saved.
pub fn Hoop.follow(edit self, take game: Game) { @game = game }
