// Which motifs are on sale, and for how much.
import ./figure { Figure }
import ./motif { Motif }
import ./patterns { Job, Pattern, starters }
import ./threads { Color, Good, recipe }

pub fn copies(figures: [Figure], pattern: Pattern) -> Size {
  figures.count(figure => figure.pattern() == pattern)
}

pub table pennies_a_cross(color: Color) -> Size {
  :teal or :gold => 10
  _              => 2
}

// Each copy of a pattern that's on the cloth adds half of the first price.
pub fn price_of(figures: [Figure], motif: Motif) -> Size {
  claim if motif is :pattern(pattern) {
    result
      == pattern.price + pattern.price * figures.count(figure => figure.pattern() == pattern) / 2
  }

  // An ornament's price goes by its crosses alone, whatever is on the cloth.
  claim if motif is :ornament(ornament) {
    result == motif.chart().crosses.size * (if ornament.color is :teal | :gold { 10 } else { 2 })
  }

  match motif {
    :ornament(ornament) => ornament.chart.crosses.size * pennies_a_cross(ornament.color)
    :pattern(pattern) => pattern.price * (2 + copies(figures, pattern)) / 2
  }
}

// The figures that have yet to be finished before this color can be spun.
pub fn missing_for_color(figures: [Figure], color: Color) -> List<Pattern> {
  claim if result.is_empty() { can_spin(figures, color) }
  claim if can_spin(figures, color) { result.is_empty() }

  jobs: List<Job> = recipe(color).map(good => Job.grow(good)) + [Job.spin]

  // Some pattern does each of these jobs, so none can be left out of the list below.
  prove jobs.has(Pattern.wheel.job)
  prove every good in recipe(color) {
    jobs.has(grower_of(good).job) and grower_of(good).job == :grow(good)
  }

  Pattern.all.filter(pattern => jobs.has(pattern.job) and not has_finished(figures, pattern))
}

pub fn has_finished(figures: [Figure], pattern: Pattern) -> Bool {
  figures.any(figure => figure.pattern() == pattern and figure.is_finished())
}

// The figures that have yet to be finished before this motif is sold. One of each starter is
// always on sale, since its floss comes in the basket. Anything else waits until the cloth can
// supply all its colors, so that floss which can't be replaced is never spent on the wrong thing.
pub fn missing_for(figures: [Figure], motif: Motif) -> List<Pattern> {
  claim if result.is_empty() and not is_first_starter(figures, motif) {
    every color in motif.chart().colors() { missing_for_color(figures, color).is_empty() }
  }

  if is_first_starter(figures, motif) { return [] }
  missing = motif.chart().colors().flat_map(color => missing_for_color(figures, color))
  prove every color in motif.chart().colors() {
    if missing_for_color(figures, color).first() is some(first) { missing.has(first) }
  }

  Pattern.all.filter(supplier => missing.has(supplier))
}

pub fn is_on_sale(figures: [Figure], motif: Motif) -> Bool {
  // Apart from the first of each starter, nothing is sold that takes a color which can't be spun.
  claim if result and not is_first_starter(figures, motif) {
    every color in motif.chart().colors() { can_spin(figures, color) }
  }

  // And nothing else is held back.
  claim if is_first_starter(figures, motif)
      or (every color in motif.chart().colors() { can_spin(figures, color) }) {
    result
  }

  claim if motif is :ornament(ornament) { result == can_spin(figures, ornament.color) }

  // An ornament takes its own color, and no other.
  prove motif.chart().colors().has(motif.chart().crosses[0].color)
  prove if motif is :ornament(ornament) {
    every cross in motif.chart().crosses { cross.color == ornament.color }
  }

  prove if motif is :ornament(ornament) {
    every color in motif.chart().colors() { color == ornament.color }
  }

  missing_for(figures, motif).is_empty()
}

fn is_first_starter(figures: [Figure], motif: Motif) -> Bool {
  claim result
    == any pattern in starters { motif == :pattern(pattern) and copies(figures, pattern) == 0 }

  motif is :pattern(pattern) and starters.has(pattern) and copies(figures, pattern) == 0
}

pub spec fn can_spin(figures: [Figure], color: Color) -> Bool {
  has_worker(figures, :spin) and every good in recipe(color) { has_worker(figures, :grow(good)) }
}

pub spec fn has_worker(figures: [Figure], job: Job) -> Bool {
  any figure in figures { figure.is_finished() and figure.job() == job }
}

spec fn grower_of(good: Good) -> Pattern {
  match good {
    :wool => :sheep
    :silk => :moth
    :blue_dye => :cornflower
    :yellow_dye => :marigold
    :red_dye => :poppy
    :oak_dye => :oak
    :berry_dye => :bramble
  }
}

// The patterns that are on sale only because this figure is finished.
pub fn unlocked_by(figures: [Figure], finished: Figure) -> List<Pattern> {
  before = figures.map(figure => if figure == finished {
    Figure { ..figure, stitched: 0 }
  } else {
    figure
  })

  Pattern.all.filter(
    pattern => is_on_sale(figures, :pattern(pattern)) and not is_on_sale(before, :pattern(pattern))
  )
}
