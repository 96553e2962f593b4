// Shows how far a figure's influence reaches, and which neighbors it has to do with.
import browser
import math { tau }
import ../rules/figure { Figure, Placement }
import ../rules/neighbors { Effect, effect_between, minds_neighbors, reach }
import ../rules/plot { Plot }
import ./surface { line, pixels }

pub fn paint_links(pen: CanvasRenderingContext2D, placement: Placement, figures: [Figure]) {
  plot = placement.plot()
  if placement.motif is :pattern(pattern) and minds_neighbors(pattern) { paint_reach(pen, plot) }
  for figure in figures {
    other = figure.placement
    effect = effect_between(placement, other) else effect_between(other, placement) else continue
    paint_link(pen, plot, other.plot(), effect)
  }
}

// A neighbor is near if it touches or crosses this line.
fn paint_reach(pen: CanvasRenderingContext2D, plot: Plot) {
  pen.stroke_style = "rgb(255 255 255 / 0.6)"
  pen.line_width = 3
  pen.stroke_rect(
    pixels(plot.left - reach),
    pixels(plot.top - reach),
    pixels(plot.width + 2 * reach),
    pixels(plot.height + 2 * reach),
  )
}

fn paint_link(pen: CanvasRenderingContext2D, from: Plot, to: Plot, effect: Effect) {
  color = if effect == :helps { "#2f8f3a" } else { "#c01f26" }
  pen.save()
  pen.line_cap = :round
  pen.stroke_style = "#faf4e6"
  pen.line_width = 13
  line(pen, middle(from), middle(to))
  pen.stroke_style = color
  pen.line_width = 7
  line(pen, middle(from), middle(to))

  pen.fill_style = color
  pen.stroke_style = "#faf4e6"
  pen.line_width = 3
  for (x, y) in [middle(from), middle(to)] {
    pen.begin_path()
    pen.arc(x, y, 14, 0, tau)
    pen.fill()
    pen.stroke()
  }

  pen.restore()
}

fn middle(plot: Plot) -> (F64, F64) {
  (pixels(plot.left) + pixels(plot.width) / 2.0, pixels(plot.top) + pixels(plot.height) / 2.0)
}
