// An ornament is a line of lettering or a border, in one color.
import ./border { Border, thickness }
import ./chart { Chart, Cross }
import ./lettering { Lettering }
import ./threads { Color }

pub type Shape = lettering(Lettering) | border(Border)

// The chart is asked for at every tick, so it's worked out just once.
pub type Ornament {
  pub readonly shape: Shape,
  pub readonly color: Color,
  pub readonly chart: Frozen<Chart>,
}

pub fn Ornament.new(take shape: Shape, color: Color) -> Ornament {
  chart = Frozen.of(chart_of(shape, color))
  Ornament { shape, color, chart }
}

// The needle works back and forth over the band, from its left or top end.
fn chart_of(shape: Shape, color: Color) -> Chart {
  (width, height) = shape.extent()
  is_down = shape.runs_down()
  (length, breadth) = if is_down { (height, width) } else { (width, height) }
  var crosses = List<Cross>()
  for along in 0..length {
    for step in 0..breadth {
      into = if along % 2 == 0 { step } else { breadth - 1 - step }
      (column, row) = if is_down { (into, along) } else { (along, into) }
      if shape.has_cross(column, row) { crosses.push(Cross { column, row, color }) }
    }
  }

  Chart(width, height, crosses)
}

fn Shape.runs_down(self) -> Bool { self is :border(border) and border.direction == :down }

fn Shape.extent(self) -> (Int, Int) {
  match self {
    :lettering(lettering) => (lettering.width(), lettering.size.height)
    :border(border) if @runs_down() => (thickness, border.length)
    :border(border) => (border.length, thickness)
  }
}

fn Shape.has_cross(self, column: Int, row: Int) -> Bool {
  match self {
    :lettering(lettering) => lettering.has_cross(column, row)
    :border(border) if @runs_down() => border.design.has_cross(row, column)
    :border(border) => border.design.has_cross(column, row)
  }
}
