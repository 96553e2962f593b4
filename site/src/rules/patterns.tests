import ./threads { Color, recipe }

test "every mark in a drawing becomes one cross, on a square of its own" {
  for pattern in Pattern.all {
    chart = pattern.chart()
    expect pattern.drawing.lines().all(line => line.size == chart.width)
    expect chart.crosses.size == pattern.drawing.bytes.count(mark => mark != '.' and mark != '\n')
    expect Set.of(chart.crosses.map(cross => (cross.column, cross.row))).size == chart.crosses.size
  }
}

test "the sheep takes 62 lengths of cream and 26 of brown" {
  chart = Pattern.sheep.chart()
  expect chart.colors().map(color => (color, chart.lengths(color))) == [(:cream, 62), (:brown, 26)]
}

fn is_grown_by_smaller(good: Good, than: Pattern) -> Bool {
  growers = Pattern.all.filter(grower => grower.job == :grow(good))
  not growers.is_empty()
    and growers.all(grower => grower.chart().crosses.size < than.chart().crosses.size)
}

test "a large figure needs a color that the basket lacks, and only smaller figures supply" {
  large = Pattern.all.filter(pattern => pattern.chart().crosses.size > 100)
  expect large == [:moth, :cottage, :fox, :peacock]
  in_basket: List<Color> = starters.flat_map(pattern => pattern.chart().colors())
  for pattern in large {
    colors = pattern.chart().colors()
    expect colors.any(color => not in_basket.has(color))
    expect colors.flat_map(recipe).all(good => is_grown_by_smaller(good, pattern))
  }
}
