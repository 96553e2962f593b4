// What each figure makes, through whole ticks. The figures here are written out by hand, and not
// read from the pattern book or the recipes, so that a slip in those shows.
import ./figure { Figure }
import ./game { Game, Product, ticks_a_second }
import ./helpers { finished, game_of, planned }
import ./patterns { Pattern }
import ./threads { Color, Good }

const recipes: List<(Color, List<Good>)> = [
  (:cream, [:wool]),
  (:brown, [:wool]),
  (:blue, [:wool, :blue_dye]),
  (:green, [:wool, :blue_dye, :yellow_dye]),
  (:yellow, [:wool, :yellow_dye]),
  (:red, [:wool, :red_dye]),
  (:russet, [:wool, :yellow_dye, :red_dye]),
  (:black, [:wool, :oak_dye]),
  (:pink, [:wool, :berry_dye]),
  (:violet, [:wool, :blue_dye, :berry_dye]),
  (:teal, [:silk, :blue_dye]),
  (:gold, [:silk, :yellow_dye]),
]

// Gives a wheel one of each of these goods, and a few turns in which only this color is low.
fn spun(color: Color, goods: [Good]) -> Game {
  floss = Color.all.map(other => (other, if other == color { 0 } else { 24 }))
  var game = game_of([finished(:wheel, 0, 0)], floss: floss, goods: goods)
  for _ in 0..6 * ticks_a_second { _ = game.tick() }
  game
}

fn shelved(game: Game) -> List<Good> { Good.all.filter(good => game.pantry.count(good) > 0) }

test "a skein of any color takes one of each of its goods, and no others" {
  expect recipes.map(((color, _)) => color) == Color.all
  for (color, goods) in recipes {
    game = spun(color, Good.all)
    expect game.sampler.floss(color) == 6 and game.pantry.pennies == 0
    expect shelved(game) == Good.all.filter(good => not goods.has(good))
  }
}

test "a wheel that lacks any one of a color's goods spins none of it, and uses nothing" {
  for (color, goods) in recipes {
    for lacking in goods {
      others = Good.all.filter(good => good != lacking)
      game = spun(color, others)
      expect game.sampler.floss(color) == 0 and shelved(game) == others
    }
  }
}

// A pattern, what it makes, the seconds that takes, and the neighbor that halves them.
const workers: List<(Pattern, Product, Int, Pattern?)> = [
  (:sheep, :good(:wool), 4, :sheepdog),
  (:cornflower, :good(:blue_dye), 6, :beehive),
  (:wheel, :floss(:cream), 2, :cottage),
  (:marigold, :good(:yellow_dye), 6, :beehive),
  (:poppy, :good(:red_dye), 6, :beehive),
  (:hen, :pennies(3), 4, :heart),
  (:beehive, :pennies(2), 6, none),
  (:oak, :good(:oak_dye), 6, none),
  (:bramble, :good(:berry_dye), 6, :beehive),
  (:moth, :good(:silk), 5, :oak),
  (:fox, :pennies(20), 4, :bramble),
  (:peacock, :pennies(50), 4, none),
]

// What a figure makes in twelve seconds among these neighbors, and at which ticks. There's wool for
// a wheel, and two sheep in a far corner want more cream than it can spin in that time.
fn made_by(figure: Figure, neighbors: [Figure] = []) -> List<(Product, Int)> {
  queue = [planned(:sheep, 68, 50), planned(:sheep, 82, 50)]
  wool = List.filled(if figure.pattern() == :wheel { 12 } else { 0 }, Good.wool)
  var game = game_of([figure] + neighbors + queue, floss: [(:brown, 52)], goods: wool)
  var made = List<(Product, Int)>()
  for tick in 0..12 * ticks_a_second {
    for harvest in game.tick().harvests {
      if harvest.figure.placement == figure.placement { made.push((harvest.product, tick)) }
    }
  }

  made
}

fn expect_every(ticks: Int, product: Product, made: [(Product, Int)]) {
  first = made.first()?.1 else panic("nothing was made")
  expect first < ticks
  expect made
    == List.filled_by((240 - first).ceil_div(ticks), nth => (product, first + nth * ticks))
}

type Shift = Int where 0 <= it < 8

test "each figure makes its own product at its own pace, wherever it is" (left: Shift, top: Shift) {
  for (pattern, product, seconds, _) in workers {
    expect_every(seconds * 20, product, made_by(finished(pattern, left, top)))
  }
}

test "a helper doubles a figure's pace, and a second adds nothing" (left: Shift, top: Shift) {
  for (pattern, product, seconds, helped_by) in workers {
    helper = helped_by else continue
    figure = finished(pattern, left, top)
    beside = finished(helper, figure.plot().right() + 4, top)
    below = finished(helper, left, figure.plot().bottom() + 4)
    expect_every(seconds * 10, product, made_by(figure, neighbors: [beside]))
    expect_every(seconds * 10, product, made_by(figure, neighbors: [beside, below]))
  }
}

test "hearts, bluebirds, sheepdogs and cottages make nothing" {
  idle = Pattern.all.filter(pattern => made_by(finished(pattern, 0, 0)).is_empty())
  expect idle == [:heart, :bluebird, :sheepdog, :cottage]
}
