import ./figure { Figure }
import ./helpers { finished, planned, sampler_of }
import ./threads { Good }

fn pantry_with(goods: [Good]) -> Pantry {
  Pantry { pennies: 0, shelves: Map.of(goods, good => (good, 1)) }
}

// A poppy takes 4 brown, 15 green and 29 red. The sheep has 2 cream and 26 brown to go.
const queue: List<Figure> = [
  finished(:hen, 40, 0),
  planned(:poppy, 0, 0),
  Figure { ..planned(:sheep, 10, 0), stitched: 60 },
]

test "the colors that run out are listed in the order that the queue meets them" {
  sampler = sampler_of(queue, floss: [(:brown, 4), (:green, 15), (:red, 28)])
  expect wanted_colors(sampler) == [:red, :cream, :brown]
  expect [Color.red, :cream, :brown, :green].map(color => shortfall(sampler, color))
    == [1, 2, 26, 0]
}

test "a wheel spins the first wanted color that it has the goods for" {
  sampler = sampler_of(queue, floss: [(:brown, 4)])
  expect color_to_spin(sampler, pantry_with([:wool, :red_dye, :blue_dye, :yellow_dye])) == :green
  expect color_to_spin(sampler, pantry_with([:wool, :red_dye, :blue_dye])) == :red
  expect color_to_spin(sampler, pantry_with([:wool])) == :cream
  expect color_to_spin(sampler, pantry_with([:red_dye])) is none
}

test "wool isn't spent on spare floss while the queue waits for a dye" {
  sampler = sampler_of([planned(:poppy, 0, 0)], floss: [(:brown, 4), (:green, 15)])
  expect color_to_spin(sampler, pantry_with([:wool])) is none
}

test "with nothing wanted, a wheel stocks the emptiest spool, and stops when they're stocked" {
  wool = pantry_with([:wool])
  expect color_to_spin(sampler_of([], floss: [(:cream, 23), (:brown, 9)]), wool) == :brown
  expect color_to_spin(sampler_of([], floss: [(:cream, 23), (:brown, 24)]), wool) == :cream
  expect color_to_spin(sampler_of([], floss: [(:cream, 24), (:brown, 24)]), wool) is none
}
