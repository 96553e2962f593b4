import ./helpers { finished, planned }

fn on_sale(figures: [Figure]) -> List<Pattern> {
  Pattern.all.filter(pattern => is_on_sale(figures, :pattern(pattern)))
}

// The shop doesn't care where a figure is.
fn all_finished(patterns: [Pattern]) -> List<Figure> {
  patterns.map(pattern => finished(pattern, 0, 0))
}

test "these are the first prices" {
  expect Pattern.all.map(pattern => (pattern, price_of([], :pattern(pattern)))) == [
    (:sheep, 10), (:cornflower, 6), (:wheel, 14), (:marigold, 6), (:poppy, 8), (:hen, 16),
    (:heart, 20), (:beehive, 30), (:bluebird, 40), (:oak, 50), (:bramble, 60), (:sheepdog, 80),
    (:moth, 150), (:cottage, 200), (:fox, 250), (:peacock, 900),
  ]
}

test "each copy costs half the first price more, rounded down" {
  sheep = planned(:sheep, 0, 0)
  expect price_of([], :pattern(:sheep)) == 10 and price_of([sheep], :pattern(:sheep)) == 15
  expect price_of([sheep, sheep, planned(:hen, 0, 0)], :pattern(:sheep)) == 20
  expect price_of(List.filled(9, planned(:heart, 0, 0)), :pattern(:heart)) == 110
}

test "a bare cloth offers one of each starter" {
  expect on_sale([]) == starters
  expect on_sale([planned(:sheep, 0, 0)]) == [:cornflower, :wheel, :marigold, :poppy]
}

test "a second sheep waits until a sheep and a wheel are both finished" {
  expect missing_for([finished(:sheep, 0, 0), planned(:wheel, 20, 0)], :pattern(:sheep)) == [:wheel]
  expect is_on_sale(all_finished([:sheep, :wheel]), :pattern(:sheep))
}

test "the large figures wait for the smaller ones that supply their colors" {
  figures = all_finished(starters)
  expect missing_for(figures, :pattern(:fox)) == [:oak]
  expect missing_for(figures, :pattern(:peacock)) == [:oak, :bramble, :moth]
  expect on_sale(all_finished(starters + [:oak, :bramble, :moth])) == Pattern.all
}

test "the first oak unlocks the patterns with black in them, and a second unlocks nothing" {
  (first, second) = (finished(:oak, 0, 0), finished(:oak, 20, 0))
  expect unlocked_by(all_finished(starters) + [first], first) == [:sheepdog, :fox]
  expect unlocked_by(all_finished(starters) + [first, second], second).is_empty()
}

test "a pattern is on sale once all its suppliers are finished, and not a stitch sooner" {
  // With these queued, no starter is on sale just for being the first.
  queued = starters.map(pattern => planned(pattern, 0, 0))
  for pattern in Pattern.all {
    suppliers = all_finished(missing_for(queued, :pattern(pattern)))
    expect is_on_sale(queued + suppliers, :pattern(pattern))
    for at in 0..suppliers.size {
      var almost = copy suppliers
      almost[at].stitched -= 1
      expect missing_for(queued + almost, :pattern(pattern))
        == [missing_for(queued, :pattern(pattern))[at]]
    }
  }
}
