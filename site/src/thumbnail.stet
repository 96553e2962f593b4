// A small picture of a motif.
import ./rules/chart { Chart }
import ./rules/motif { Motif }
import ./rules/plot { cloth_width }
import ./rules/threads { Color }

// A long ornament would shrink to a hairline, so a thumbnail can show just its first squares.
pub view Thumbnail(motif: Motif, longest: Int = cloth_width) {
  live chart = motif.chart()
  live box = "0 0 {min(@chart.width, longest)} {min(@chart.height, longest)}"

  <svg class="thumbnail" viewBox={@box} aria-hidden="true">
    for color in @chart.colors() {
      <path d={outline(@chart, color)} fill={color.shade}/>
    }
  </svg>
}

fn outline(chart: Chart, color: Color) -> Text {
  crosses = chart.crosses.filter(cross => cross.color == color)
  crosses.map(cross => "M{cross.column} {cross.row}h1v1h-1z").join("")
}
