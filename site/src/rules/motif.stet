// A motif is anything that can be bought and placed. Only a pattern comes alive.
import ./chart { Chart }
import ./ornament { Ornament }
import ./patterns { Pattern }

pub type Motif = pattern(Pattern) | ornament(Ornament)

pub fn Motif.chart(self) -> read Chart {
  match self {
    :pattern(pattern) => pattern.chart()
    :ornament(ornament) => ornament.chart.value
  }
}

pub fn Motif.as_pattern(self) -> Pattern? {
  if self is :pattern(pattern) { pattern } else { none }
}

pub fn Motif.as_ornament(self) -> Ornament? {
  if self is :ornament(ornament) { ornament } else { none }
}
