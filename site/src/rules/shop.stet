// Which patterns are on sale, and for how much.
import ./figure { Figure }
import ./patterns { Job, Pattern, starters }
import ./threads { Color, recipe }

pub fn copies(figures: [Figure], pattern: Pattern) -> Size {
  figures.count(figure => figure.pattern() == pattern)
}

// Each copy that's on the cloth adds half of the first price.
pub fn price_of(figures: [Figure], pattern: Pattern) -> Size {
  pattern.price * (2 + copies(figures, pattern)) / 2
}

// The figures that have yet to be finished before this color can be spun.
pub fn missing_for_color(figures: [Figure], color: Color) -> List<Pattern> {
  jobs: List<Job> = recipe(color).map(good => Job.grow(good)) + [Job.spin]
  Pattern.all.filter(pattern => jobs.has(pattern.job) and not has_finished(figures, pattern))
}

pub fn has_finished(figures: [Figure], pattern: Pattern) -> Bool {
  figures.any(figure => figure.pattern() == pattern and figure.is_finished())
}

// The figures that have yet to be finished before this pattern is sold. One of each starter is
// always on sale, since its floss comes in the basket. Anything else waits until the cloth can
// supply all its colors, so that floss which can't be replaced is never spent on the wrong thing.
pub fn missing_for(figures: [Figure], pattern: Pattern) -> List<Pattern> {
  if starters.has(pattern) and copies(figures, pattern) == 0 { return [] }
  missing = pattern.chart().colors().flat_map(color => missing_for_color(figures, color))
  Pattern.all.filter(supplier => missing.has(supplier))
}

pub fn is_on_sale(figures: [Figure], pattern: Pattern) -> Bool {
  missing_for(figures, pattern).is_empty()
}

// The patterns that are on sale only because this figure is finished.
pub fn unlocked_by(figures: [Figure], finished: Figure) -> List<Pattern> {
  before = figures.map(figure => if figure == finished {
    Figure { ..figure, stitched: 0 }
  } else {
    figure
  })

  Pattern.all.filter(pattern => is_on_sale(figures, pattern) and not is_on_sale(before, pattern))
}
