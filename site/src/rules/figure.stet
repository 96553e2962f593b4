// A figure is a motif in its place on the cloth, however much of it has been stitched.
import json { Json }
import ./chart { Chart, Cross }
import ./motif { Motif }
import ./ornament { Ornament }
import ./patterns { Job, Pattern }
import ./plot { Plot, Square, cloth_height, cloth_width }
import ./threads { Color }

pub type Column = Int where 0 <= it < cloth_width
pub type Row = Int where 0 <= it < cloth_height

// Only a pattern can be mirrored.
pub data Placement { motif: Motif, left: Column, top: Row, is_mirrored: Bool = false }
  where not is_mirrored or motif is :pattern(_)

// The first `stitched` crosses of the motif's chart are on the cloth.
pub data Figure { placement: Placement, paid: Size, stitched: Size = 0 }
  where stitched <= placement.chart().crosses.size

Figure is Json

// A saved placement has either a pattern or an ornament. Those from before ornaments fit this too.
data SavedPlacement {
  pattern: Pattern?,
  ornament: Ornament? = none,
  left: Column,
  top: Row,
  is_mirrored: Bool = false,
}

pub SavedPlacement is Json

pub Placement is StandIn {
  fn stand_in(self) -> SavedPlacement {
    SavedPlacement {
      pattern: @motif.as_pattern(),
      ornament: @motif.as_ornament(),
      left: @left,
      top: @top,
      is_mirrored: @is_mirrored,
    }
  }

  fn from_stand_in(take saved: SavedPlacement) -> Placement? {
    motif: Motif = match (saved.pattern, saved.ornament) {
      (some(pattern), none) => :pattern(pattern)
      (none, some(ornament)) if not saved.is_mirrored => :ornament(ornament)
      else => return none
    }

    Placement { motif, left: saved.left, top: saved.top, is_mirrored: saved.is_mirrored }
  }
}

pub fn Placement.chart(self) -> read Chart { @motif.chart() }

pub fn Placement.plot(self) -> Plot {
  chart = @chart()
  Plot { left: @left, top: @top, width: chart.width, height: chart.height }
}

// Where one of the motif's crosses goes on the cloth.
pub fn Placement.square_of(self, cross: Cross) -> Square {
  claim if @chart().crosses.has(cross) { @plot().has(result) }
  claim result.row == @top + cross.row
  claim cross.column
    == if @is_mirrored { @plot().right() - 1 - result.column } else { result.column - @left }

  across = if @is_mirrored { @chart().width - 1 - cross.column } else { cross.column }
  Square { column: @left + across, row: @top + cross.row }
}

pub fn Figure.pattern(self) -> Pattern? { @placement.motif.as_pattern() }

pub fn Figure.chart(self) -> read Chart { @placement.chart() }

pub fn Figure.job(self) -> Job? { @pattern()?.job }

pub fn Figure.plot(self) -> Plot { @placement.plot() }

pub fn Figure.size(self) -> Size { @chart().crosses.size }

pub fn Figure.is_finished(self) -> Bool {
  claim result == (@next_cross() is none)

  @stitched == @size()
}

pub fn Figure.next_cross(self) -> Cross? { @chart().crosses.get(@stitched) }

// The lengths of a color that are in the figure so far.
pub fn Figure.used(self, color: Color) -> Size {
  @chart().crosses[..@stitched].count(cross => cross.color == color)
}

test "a mirrored figure has its crosses on the other side" {
  placement = Placement { motif: :pattern(:sheep), left: 20, top: 5 }
  cross = Cross { column: 1, row: 2, color: :cream }
  expect placement.square_of(cross) == Square { column: 21, row: 7 }
  expect Placement { ..placement, is_mirrored: true }.square_of(cross)
    == Square { column: 32, row: 7 }
}
