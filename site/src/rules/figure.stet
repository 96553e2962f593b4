// A figure is a pattern in its place on the cloth, however much of it has been stitched.
import json { Json }
import ./chart { Cross }
import ./patterns { Pattern }
import ./plot { Plot, Square, cloth_height, cloth_width }
import ./threads { Color }

pub type Column = Int where 0 <= it < cloth_width
pub type Row = Int where 0 <= it < cloth_height

pub data Placement { pattern: Pattern, left: Column, top: Row, is_mirrored: Bool = false }

// The first `stitched` crosses of the pattern's chart are on the cloth.
pub data Figure { placement: Placement, paid: Size, stitched: Size = 0 }
  where stitched <= placement.pattern.chart().crosses.size

Placement is Json
Figure is Json

pub fn Placement.plot(self) -> Plot {
  chart = @pattern.chart()
  Plot { left: @left, top: @top, width: chart.width, height: chart.height }
}

// Where one of the pattern's crosses goes on the cloth.
pub fn Placement.square_of(self, cross: Cross) -> Square {
  claim if @pattern.chart().crosses.has(cross) { @plot().has(result) }
  claim result.row == @top + cross.row
  claim cross.column
    == if @is_mirrored { @plot().right() - 1 - result.column } else { result.column - @left }

  across = if @is_mirrored { @pattern.chart().width - 1 - cross.column } else { cross.column }
  Square { column: @left + across, row: @top + cross.row }
}

pub fn Figure.pattern(self) -> Pattern { @placement.pattern }

pub fn Figure.plot(self) -> Plot { @placement.plot() }

pub fn Figure.size(self) -> Size { @pattern().chart().crosses.size }

pub fn Figure.is_finished(self) -> Bool {
  claim result == (@next_cross() is none)

  @stitched == @size()
}

pub fn Figure.next_cross(self) -> Cross? { @pattern().chart().crosses.get(@stitched) }

// The lengths of a color that are in the figure so far.
pub fn Figure.used(self, color: Color) -> Size {
  @pattern().chart().crosses[..@stitched].count(cross => cross.color == color)
}

test "a mirrored figure has its crosses on the other side" {
  placement = Placement { pattern: :sheep, left: 20, top: 5 }
  cross = Cross { column: 1, row: 2, color: :cream }
  expect placement.square_of(cross) == Square { column: 21, row: 7 }
  expect Placement { ..placement, is_mirrored: true }.square_of(cross)
    == Square { column: 32, row: 7 }
}
