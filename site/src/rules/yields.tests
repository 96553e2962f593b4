// What each figure makes, through whole ticks. The figures here are written out by hand, and not
// read from the pattern book or the recipes, so that a slip in those shows.
import json
import ./game { Game, ticks_a_second }
import ./helpers { finished, sampler_of }
import ./threads { Color, Good }

const recipes: List<(Color, List<Good>)> = [
  (:cream, [:wool]),
  (:brown, [:wool]),
  (:blue, [:wool, :blue_dye]),
  (:green, [:wool, :blue_dye, :yellow_dye]),
  (:yellow, [:wool, :yellow_dye]),
  (:red, [:wool, :red_dye]),
  (:russet, [:wool, :yellow_dye, :red_dye]),
  (:black, [:wool, :oak_dye]),
  (:pink, [:wool, :berry_dye]),
  (:violet, [:wool, :blue_dye, :berry_dye]),
  (:teal, [:silk, :blue_dye]),
  (:gold, [:silk, :yellow_dye]),
]

// Gives a wheel one of each of these goods, and a few turns in which only this color is low.
fn spun(color: Color, goods: [Good]) -> Game {
  floss = Color.all.map(other => (other, if other == color { 0 } else { 24 }))
  saved = json.fill(
    `{"sampler": ?, "pantry": {"pennies": 0, "shelves": ?}, "ticks": 0}`,
    sampler_of([finished(:wheel, 0, 0)], floss: floss),
    Map.of(goods, good => (good, 1)),
  )
  var game = json.try_decode<Game>(saved) else panic("this game can't be read")
  for _ in 0..6 * ticks_a_second { _ = game.tick() }
  game
}

fn shelved(game: Game) -> List<Good> { Good.all.filter(good => game.pantry.count(good) > 0) }

test "a skein of any color takes one of each of its goods, and no others" {
  expect recipes.map(((color, _)) => color) == Color.all
  for (color, goods) in recipes {
    game = spun(color, Good.all)
    expect game.sampler.floss(color) == 6 and game.pantry.pennies == 0
    expect shelved(game) == Good.all.filter(good => not goods.has(good))
  }
}

test "a wheel that lacks any one of a color's goods spins none of it, and uses nothing" {
  for (color, goods) in recipes {
    for lacking in goods {
      others = Good.all.filter(good => good != lacking)
      game = spun(color, others)
      expect game.sampler.floss(color) == 0 and shelved(game) == others
    }
  }
}
