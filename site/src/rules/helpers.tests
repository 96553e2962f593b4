import json
import ./figure { Figure, Placement }
import ./patterns { Pattern }
import ./sampler { Sampler }
import ./threads { Color }

pub fn planned(pattern: Pattern, left: Int, top: Int) -> Figure {
  Figure { placement: Placement { pattern, left, top }, paid: 0 }
}

pub fn finished(pattern: Pattern, left: Int, top: Int) -> Figure {
  Figure { ..planned(pattern, left, top), stitched: pattern.chart().crosses.size }
}

// A sampler with these figures, stitched as far as they say, and with just this floss left over.
// It's read in as a saved one would be, so it has to keep the sampler's claims.
pub fn sampler_of(figures: List<Figure>, floss: [(Color, Int)] = []) -> Sampler {
  spools = Map.of(floss, pair => pair)
  supplied = Map.of(
    Color.all,
    color => (color, (spools.get(color) else 0) + figures.sum(figure => figure.used(color))),
  )
  saved = json.fill(`{"figures": ?, "spools": ?, "supplied": ?}`, figures, spools, supplied)
  json.try_decode<Sampler>(saved) else panic("these figures break the sampler's rules")
}
