// How a wheel decides what to spin.
import ./pantry { Pantry }
import ./sampler { Sampler }
import ./threads { Color }

// The lengths of floss that one turn of a wheel makes.
pub const skein = 6

// With nothing wanted, wheels stock each spool until it has this much.
pub const spare_lengths = 24

// How many more lengths of a color the queue needs than its spool has.
pub fn shortfall(sampler: Sampler, color: Color) -> Int {
  needed = sampler.figures.sum(figure => figure.chart().lengths(color) - figure.used(color))
  max(needed - sampler.floss(color), 0)
}

// The colors that would run out if the queue were stitched from first to last, soonest first.
pub fn wanted_colors(sampler: Sampler) -> List<Color> {
  var wanted = List<Color>(), needed = Map<Color, Int>()
  for figure in sampler.figures {
    for cross in figure.chart().crosses[figure.stitched..] {
      edit count = needed.get_or_insert(cross.color, 0)
      count += 1
      if count == sampler.floss(cross.color) + 1 { wanted.push(cross.color) }
    }
  }

  wanted
}

// While the queue wants anything, goods are kept for that. Otherwise the emptiest spool is stocked.
pub fn color_to_spin(sampler: Sampler, pantry: Pantry) -> Color? {
  claim if result is some(color) { pantry.has_goods_for(color) }

  wanted = wanted_colors(sampler)
  if not wanted.is_empty() {
    return wanted.first_where(color => pantry.has_goods_for(color))
  }

  Color.all
    .filter(color => sampler.floss(color) < spare_lengths and pantry.has_goods_for(color))
    .min_by(color => sampler.floss(color))
}
