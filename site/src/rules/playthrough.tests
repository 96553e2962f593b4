// These play the game from a bare cloth, to see that it can be won and that it can't get stuck.
import codec
import json
import sha256
import ./figure { Placement }
import ./game { Game, ticks_a_second }
import ./helpers { bordered, planned_ornament }
import ./patterns { Pattern, starters }
import ./room { first_room }
import ./shop { has_finished }
import ./threads { Color }

// A player has to leave room for the peacock, and this one keeps the last corner.
const peacocks_corner = Placement { motif: :pattern(:peacock), left: 67, top: 36 }

fn try_to_buy(edit game: Game, pattern: Pattern) -> Bool {
  var taken = game.sampler.figures.map(figure => figure.plot())
  if pattern != :peacock { taken.push(peacocks_corner.plot()) }
  placement = first_room(taken, :pattern(pattern)) else return false
  game.buy(placement) is none
}

fn wait_a_second(edit game: Game) {
  for _ in 0..ticks_a_second { _ = game.tick() }
}

fn is_all_finished(game: Game) -> Bool { game.sampler.figures.all(figure => figure.is_finished()) }

// Buys each pattern as soon as the shop allows, and waits for the needle. It gives up after an
// hour.
fn play(edit game: Game, plan: [Pattern]) -> Bool {
  var bought = 0
  for _ in 0..3600 {
    if bought < plan.size and try_to_buy(edit game, plan[bought]) { bought += 1 }
    if bought == plan.size and is_all_finished(game) { return true }
    wait_a_second(edit game)
  }

  false
}

const modest_plan: List<Pattern> = starters + [
  :hen, :heart, :hen, :sheep, :sheep, :beehive, :oak, :bramble, :sheepdog, :wheel, :bluebird, :fox,
  :moth, :cottage, :peacock,
]

test "every pattern can be stitched on one cloth, in ten to twenty-five minutes" {
  var game = Game()
  expect play(edit game, modest_plan)
  expect Pattern.all.all(pattern => has_finished(game.sampler.figures, pattern))
  expect 10 <= game.ticks / ticks_a_second / 60 <= 25
}

// The answer was recorded before there were ornaments. A digest takes in the save at every tick.
test "a game with no ornament plays out cross for cross as it always has, and is saved the same" {
  set_time_limit(120s)
  var game = Game(), bought = 0, digest = ""
  while not has_finished(game.sampler.figures, :peacock) {
    if bought < modest_plan.size and try_to_buy(edit game, modest_plan[bought]) { bought += 1 }
    for _ in 0..ticks_a_second {
      _ = game.tick()
      digest = codec.hex(sha256.sha256(digest + json.encode(game)))
    }
  }

  expect (game.ticks, digest)
    == (15140, "5866bd2f08745f4c3376e93e6c7efc55c22763d409aa4fabb64d734420f76e12")
}

type Move = buy(Pattern) | adorn(Color, u8) | unpick(u8) | wait(u8)

test "pennies and starter floss that go on an ornament as soon as they can don't end the game" {
  var game = Game()
  expect play(edit game, [:sheep, :wheel])
  expect game.buy(planned_ornament(bordered(:zigzag, 18, :across, :brown), 0, 57).placement) is none
  expect game.pantry.pennies == 0
  expect play(edit game, [:cornflower, :marigold, :poppy, :hen])
}

test "however the opening is played, the queue gets finished and a hen can still be had" (
  moves: [Move; 12],
) {
  var game = Game()
  for move in moves {
    match move {
      // The first seven patterns are those that an opening can reach.
      :buy(pattern) => _ = try_to_buy(edit game, Pattern.all[Int(pattern) % 7])
      // An ornament may take any pennies, and any floss that's on sale. It keeps to its own rows.
      :adorn(color, pick) => {
        border = bordered(:zigzag, 4 + Int(pick) % 26, :across, color)
        _ = game.buy(planned_ornament(border, 0, 48 + 3 * (Int(pick) % 4)).placement)
      }
      :unpick(at) => if game.sampler.figures.get(Int(at) % 4) is some(figure) {
        _ = game.unpick(copy figure.placement)
      }
      :wait(seconds) => for _ in 0..seconds % 20 { wait_a_second(edit game) }
    }
  }

  lacking =
    starters.filter(pattern => not game.sampler.figures.any(figure => figure.pattern() == pattern))
  expect play(edit game, lacking + [:hen])
}
