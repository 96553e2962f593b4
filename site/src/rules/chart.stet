// A chart lists a pattern's crosses in the order that the needle makes them.
import ./threads { Color }

pub data Cross { column: Int, row: Int, color: Color, is_moving: Bool = false }

pub type Chart {
  pub readonly width: Int,
  pub readonly height: Int,
  pub readonly crosses: List<Cross>,
}
  claim @width > 0 and @height > 0 and @crosses.size > 0
  claim every cross in @crosses { 0 <= cross.column < @width and 0 <= cross.row < @height }

pub fn Chart.new(width: Int, height: Int, take crosses: List<Cross>) -> Chart {
  require crosses.all(cross => 0 <= cross.column < width and 0 <= cross.row < height)

  if crosses.is_empty() { panic("a chart has no crosses") }
  Chart { width, height, crosses }
}

// Reads one of drawings.stet's pictures. Like a person, the needle finishes one color before it
// starts the next, and works back and forth along the rows.
pub fn Chart.parse(drawing: Str) -> Chart {
  lines = drawing.lines()
  width = lines[0].size
  var crosses = List<Cross>()
  for color in Color.all {
    for row, line in lines {
      for step in 0..width {
        column = if row % 2 == 0 { step } else { width - 1 - step }
        is_moving = line[column] is 'A'..='Z'
        if line.lower_ascii()[column] == color.letter {
          crosses.push(Cross { column, row, color, is_moving })
        }
      }
    }
  }

  if crosses.is_empty() { panic("a drawing has no crosses") }
  Chart { width, height: lines.size, crosses }
}

// The lengths of a color that the whole chart takes.
pub fn Chart.lengths(self, color: Color) -> Size { @crosses.count(cross => cross.color == color) }

pub fn Chart.colors(self) -> List<Color> { Color.all.filter(color => @lengths(color) > 0) }

test "crosses go color by color, and back and forth along the rows" {
  chart = Chart.parse("cbc\nC.c")
  expect (chart.width, chart.height) == (3, 2)
  expect chart.crosses.map(cross => (cross.column, cross.row, cross.color, cross.is_moving)) == [
    (0, 0, :cream, false),
    (2, 0, :cream, false),
    (2, 1, :cream, false),
    (0, 1, :cream, true),
    (1, 0, :brown, false),
  ]
  expect chart.colors() == [:cream, :brown]
  expect chart.lengths(:cream) == 4 and chart.lengths(:red) == 0
}
