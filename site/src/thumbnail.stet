// A small picture of a motif.
import ./rules/chart { Chart }
import ./rules/motif { Motif }
import ./rules/threads { Color }

pub view Thumbnail(motif: Motif) {
  live chart = motif.chart()

  <svg class="thumbnail" viewBox="0 0 {@chart.width} {@chart.height}" aria-hidden="true">
    for color in @chart.colors() {
      <path d={outline(@chart, color)} fill={color.shade}/>
    }
  </svg>
}

fn outline(chart: Chart, color: Color) -> Text {
  crosses = chart.crosses.filter(cross => cross.color == color)
  crosses.map(cross => "M{cross.column} {cross.row}h1v1h-1z").join("")
}
