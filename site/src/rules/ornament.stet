// An ornament is a line of lettering or a border, in one color.
import json { Json }
import ./border { Border, thickness }
import ./chart { Chart, Cross }
import ./lettering { Lettering }
import ./threads { Color }

pub type Shape = lettering(Lettering) | border(Border)

// The chart is asked for at every tick, so it's worked out just once. It isn't saved.
pub type Ornament {
  pub readonly shape: Shape,
  pub readonly color: Color,
  pub readonly chart: Frozen<Chart>,
}
  // Its crosses are just its shape's, each once and in its color, from the left or top end.
  claim is_chart_of(@chart.value, @shape, @color)

data SavedOrnament { shape: Shape, color: Color }
pub SavedOrnament is Json

pub Ornament is StandIn {
  fn stand_in(self) -> SavedOrnament { SavedOrnament { shape: @shape, color: @color } }

  fn from_stand_in(take saved: SavedOrnament) -> Ornament? { Ornament(saved.shape, saved.color) }
}

pub fn Ornament.new(take shape: Shape, color: Color) -> Ornament {
  chart = Frozen.of(chart_of(shape, color))
  Ornament { shape, color, chart }
}

// The needle works over the band a square's length at a time, from its left or top end.
fn chart_of(shape: Shape, color: Color) -> Chart {
  claim is_chart_of(result, shape, color)

  (width, height) = shape.extent()
  var crosses = List<Cross>()
  for along in 0..(if shape.runs_down() { height } else { width }) {
    invariant every cross: Cross {
      crosses.has(cross) == (belongs(cross, shape, color) and way_along(cross, shape) < along)
    }

    invariant are_in_order(crosses, shape)

    crosses.append(slice_of(shape, color, along))
  }

  Chart(width, height, crosses)
}

fn slice_of(shape: Shape, color: Color, along: Size) -> List<Cross> {
  require along < (if shape.runs_down() { shape.extent().1 } else { shape.extent().0 })
  claim every cross: Cross {
    result.has(cross) == (belongs(cross, shape, color) and way_along(cross, shape) == along)
  }

  claim are_in_order(result, shape)

  (width, height) = shape.extent()
  var crosses = List<Cross>()
  for into in 0..(if shape.runs_down() { width } else { height }) {
    invariant every cross: Cross {
      crosses.has(cross)
        == (belongs(cross, shape, color)
          and way_along(cross, shape) == along
          and cross.column + cross.row < along + into)
    }

    (column, row) = if shape.runs_down() { (into, along) } else { (along, into) }
    if shape.has_cross(column, row) { crosses.push(Cross { column, row, color }) }
  }

  crosses
}

spec fn is_chart_of(chart: Chart, shape: Shape, color: Color) -> Bool {
  (chart.width, chart.height) == shape.extent()
    and (every cross: Cross { chart.crosses.has(cross) == belongs(cross, shape, color) })
    and are_in_order(chart.crosses, shape)
}

spec fn belongs(cross: Cross, shape: Shape, color: Color) -> Bool {
  0 <= cross.column < shape.extent().0
    and 0 <= cross.row < shape.extent().1
    and shape.has_cross(cross.column, cross.row)
    and cross.color == color
    and not cross.is_moving
}

spec fn way_along(cross: Cross, shape: Shape) -> Int {
  if shape.runs_down() { cross.row } else { cross.column }
}

spec fn are_in_order(crosses: [Cross], shape: Shape) -> Bool {
  every later in 0..crosses.size {
    every earlier in 0..later {
      crosses[earlier] != crosses[later]
        and way_along(crosses[earlier], shape) <= way_along(crosses[later], shape)
    }
  }
}

fn Shape.runs_down(self) -> Bool { self is :border(border) and border.direction == :down }

fn Shape.extent(self) -> (Int, Int) {
  match self {
    :lettering(lettering) => (lettering.width(), lettering.size.height)
    :border(border) if @runs_down() => (thickness, border.length)
    :border(border) => (border.length, thickness)
  }
}

fn Shape.has_cross(self, column: Int, row: Int) -> Bool {
  match self {
    :lettering(lettering) => lettering.has_cross(column, row)
    :border(border) if @runs_down() => border.design.has_cross(row, column)
    :border(border) => border.design.has_cross(column, row)
  }
}
