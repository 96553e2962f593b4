// A motif is anything that can be bought and placed.
import ./chart { Chart }
import ./patterns { Pattern }

pub type Motif = pattern(Pattern)

pub fn Motif.chart(self) -> read Chart {
  match self {
    :pattern(pattern) => pattern.chart()
  }
}

pub fn Motif.as_pattern(self) -> Pattern? {
  if self is :pattern(pattern) { pattern } else { none }
}
