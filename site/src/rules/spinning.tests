import ./figure { Figure }
import ./helpers { finished, planned, sampler_of }
import ./patterns { Pattern }
import ./room { first_room }
import ./threads { Good, recipe }

fn pantry_with(goods: [Good]) -> Pantry {
  Pantry { pennies: 0, shelves: Map.of(goods, good => (good, 1)) }
}

// A poppy takes 4 brown, 15 green and 29 red. The sheep has 2 cream and 26 brown to go.
const queue: List<Figure> = [
  finished(:hen, 40, 0),
  planned(:poppy, 0, 0),
  Figure { ..planned(:sheep, 10, 0), stitched: 60 },
]

test "the colors that run out are listed in the order that the queue meets them" {
  sampler = sampler_of(queue, floss: [(:brown, 4), (:green, 15), (:red, 28)])
  expect wanted_colors(sampler) == [:red, :cream, :brown]
  expect [Color.red, :cream, :brown, :green].map(color => shortfall(sampler, color))
    == [1, 2, 26, 0]
}

test "a wheel spins the first wanted color that it has the goods for" {
  sampler = sampler_of(queue, floss: [(:brown, 4)])
  expect color_to_spin(sampler, pantry_with([:wool, :red_dye, :blue_dye, :yellow_dye])) == :green
  expect color_to_spin(sampler, pantry_with([:wool, :red_dye, :blue_dye])) == :red
  expect color_to_spin(sampler, pantry_with([:wool])) == :cream
  expect color_to_spin(sampler, pantry_with([:red_dye])) is none
}

test "wool isn't spent on spare floss while the queue waits for a dye" {
  sampler = sampler_of([planned(:poppy, 0, 0)], floss: [(:brown, 4), (:green, 15)])
  expect color_to_spin(sampler, pantry_with([:wool])) is none
}

test "with nothing wanted, a wheel stocks the emptiest spool, and stops when they're stocked" {
  wool = pantry_with([:wool])
  expect color_to_spin(sampler_of([], floss: [(:cream, 23), (:brown, 9)]), wool) == :brown
  expect color_to_spin(sampler_of([], floss: [(:cream, 23), (:brown, 24)]), wool) == :cream
  expect color_to_spin(sampler_of([], floss: [(:cream, 24), (:brown, 24)]), wool) is none
}

// Goes through the queue cross by cross, and lists the color of each one that finds its spool
// empty.
fn unmet_crosses(sampler: Sampler) -> List<Color> {
  var left = Map.of(Color.all, color => (color, sampler.floss(color))), unmet = List<Color>()
  for figure in sampler.figures {
    for cross in figure.chart().crosses[figure.stitched..] {
      edit lengths = left.get_or_insert(cross.color, 0)
      if lengths == 0 { unmet.push(cross.color) } else { lengths -= 1 }
    }
  }

  unmet
}

test "on a crowded cloth, a wheel spins for the first cross that lacks floss and can be supplied" (
  patterns: [(Pattern, u8); 24],
  lengths: [u8; 12],
  goods: List<Good>,
) {
  var figures = List<Figure>()
  for (pattern, stitched) in patterns {
    placement = first_room(figures.map(figure => figure.plot()), :pattern(pattern)) else continue
    figures.push(Figure {
      placement,
      paid: 0,
      stitched: min(Int(stitched), pattern.chart().crosses.size),
    })
  }

  sampler = sampler_of(figures, floss: Color.all.map(color => (color, Int(lengths[Int(color)]))))
  unmet = unmet_crosses(sampler)
  for color in Color.all {
    expect shortfall(sampler, color) == unmet.count(other => other == color)
  }

  expect wanted_colors(sampler)
    == Color.all.filter(color => unmet.has(color)).sorted_by(color => unmet.find(color) else 0)
  if not unmet.is_empty() {
    expect color_to_spin(sampler, pantry_with(goods))
      == unmet.first_where(color => recipe(color).all(good => goods.has(good)))
  }
}
