import ./helpers {
  bordered, cloth_a, finished, finished_ornament, lettered, planned, planned_ornament,
}

fn on_sale(figures: [Figure]) -> List<Pattern> {
  Pattern.all.filter(pattern => is_on_sale(figures, :pattern(pattern)))
}

// The shop doesn't care where a figure is.
fn all_finished(patterns: [Pattern]) -> List<Figure> {
  patterns.map(pattern => finished(pattern, 0, 0))
}

test "these are the first prices" {
  expect Pattern.all.map(pattern => (pattern, price_of([], :pattern(pattern)))) == [
    (:sheep, 10), (:cornflower, 6), (:wheel, 14), (:marigold, 6), (:poppy, 8), (:hen, 16),
    (:heart, 20), (:beehive, 30), (:bluebird, 40), (:oak, 50), (:bramble, 60), (:sheepdog, 80),
    (:moth, 150), (:cottage, 200), (:fox, 250), (:peacock, 900),
  ]
}

test "each copy costs half the first price more, rounded down" {
  sheep = planned(:sheep, 0, 0)
  expect price_of([], :pattern(:sheep)) == 10 and price_of([sheep], :pattern(:sheep)) == 15
  expect price_of([sheep, sheep, planned(:hen, 0, 0)], :pattern(:sheep)) == 20
  expect price_of(List.filled(9, planned(:heart, 0, 0)), :pattern(:heart)) == 110
}

test "a bare cloth offers one of each starter" {
  expect on_sale([]) == starters
  expect on_sale([planned(:sheep, 0, 0)]) == [:cornflower, :wheel, :marigold, :poppy]
}

test "a second sheep waits until a sheep and a wheel are both finished" {
  expect missing_for([finished(:sheep, 0, 0), planned(:wheel, 20, 0)], :pattern(:sheep)) == [:wheel]
  expect is_on_sale(all_finished([:sheep, :wheel]), :pattern(:sheep))
}

test "the large figures wait for the smaller ones that supply their colors" {
  figures = all_finished(starters)
  expect missing_for(figures, :pattern(:fox)) == [:oak]
  expect missing_for(figures, :pattern(:peacock)) == [:oak, :bramble, :moth]
  expect on_sale(all_finished(starters + [:oak, :bramble, :moth])) == Pattern.all
}

test "the first oak unlocks the patterns with black in them, and a second unlocks nothing" {
  (first, second) = (finished(:oak, 0, 0), finished(:oak, 20, 0))
  expect unlocked_by(all_finished(starters) + [first], first) == [:sheepdog, :fox]
  expect unlocked_by(all_finished(starters) + [first, second], second).is_empty()
}

test "a pattern is on sale once all its suppliers are finished, and not a stitch sooner" {
  // With these queued, no starter is on sale just for being the first.
  unfinished = starters.map(pattern => planned(pattern, 0, 0))
  for pattern in Pattern.all {
    suppliers = all_finished(missing_for(unfinished, :pattern(pattern)))
    expect is_on_sale(unfinished + suppliers, :pattern(pattern))
    for at in 0..suppliers.size {
      var almost = copy suppliers
      almost[at].stitched -= 1
      expect missing_for(unfinished + almost, :pattern(pattern))
        == [missing_for(unfinished, :pattern(pattern))[at]]
    }
  }
}

test "an ornament costs 2 pennies a cross, or 10 in teal or gold, and copies add nothing" {
  expect Color.all.map(color => price_of([], :ornament(lettered("THE", :large, color))))
    == [94, 94, 94, 94, 94, 94, 94, 94, 94, 94, 470, 470]
  the = lettered("THE", :small, :red)
  figures = cloth_a + [finished_ornament(the, 0, 0), planned_ornament(the, 20, 0)]
  expect price_of(figures, :ornament(the)) == 58 and price_of(figures, :pattern(:hen)) == 32
  expect price_of(figures, :ornament(bordered(:zigzag, 60, :down, :green))) == 120
  expect price_of(figures, :ornament(bordered(:zigzag, 96, :across, :green))) == 192
}

fn locked_colors(figures: [Figure]) -> List<Color> {
  Color.all.filter(color => not is_on_sale(figures, :ornament(lettered("A", :small, color))))
}

test "an ornament's color is on sale just when finished figures can supply it" {
  expect locked_colors([]) == Color.all
  expect locked_colors([finished(:sheep, 0, 0), planned(:wheel, 20, 0)]) == Color.all
  expect locked_colors(all_finished([:sheep, :wheel])) == Color.all[2..]
  expect missing_for(all_finished([:sheep, :wheel]), :ornament(lettered("A", :small, :red)))
    == [:poppy]
  expect locked_colors(cloth_a) == [:teal, :gold]
  expect missing_for(cloth_a, :ornament(lettered("A", :small, :teal))) == [:moth]
  expect locked_colors(cloth_a + [finished(:moth, 20, 42)]).is_empty()
}
