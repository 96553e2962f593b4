import ./figure { Figure, Placement }
import ./patterns { Pattern }

pub fn planned(pattern: Pattern, left: Int, top: Int) -> Figure {
  Figure { placement: Placement { pattern, left, top }, paid: 0 }
}

pub fn finished(pattern: Pattern, left: Int, top: Int) -> Figure {
  Figure { ..planned(pattern, left, top), stitched: pattern.chart().crosses.size }
}
