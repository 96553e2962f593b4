// The figures on the cloth.
import browser
import ../rules/figure { Figure, Placement }
import ../rules/plot { Plot }
import ./stitches { Stamps }
import ./surface { pixels }

pub fn paint_stitches(pen: CanvasRenderingContext2D, stamps: Stamps, figure: Figure) {
  if figure.is_finished() { return stamps.paint_whole(pen, figure.placement) }
  for cross in figure.chart().crosses[..figure.stitched] {
    stamps.paint_cross(pen, figure.placement, cross)
  }
}

// An unfinished figure shows faintly what it will be, inside a line of tacking.
pub fn paint_plan(pen: CanvasRenderingContext2D, stamps: Stamps, figure: Figure) {
  pen.global_alpha = 0.2
  stamps.paint_whole(pen, figure.placement)
  pen.global_alpha = 1
  paint_tacking(pen, figure.plot(), "rgb(90 62 30 / 0.45)")
}

// The figure in the player's hand. It's marked in red if it can't be put down where it is.
pub fn paint_held(
  pen: CanvasRenderingContext2D,
  stamps: Stamps,
  placement: Placement,
  is_allowed: Bool,
) {
  plot = placement.plot()
  pen.fill_style = if is_allowed { "rgb(255 255 255 / 0.22)" } else { "rgb(200 30 35 / 0.3)" }
  pen.fill_rect(pixels(plot.left), pixels(plot.top), pixels(plot.width), pixels(plot.height))
  pen.global_alpha = 0.7
  stamps.paint_whole(pen, placement)
  pen.global_alpha = 1
  paint_tacking(pen, plot, if is_allowed { "#38291c" } else { "#a52a2f" })
}

pub fn paint_tacking(pen: CanvasRenderingContext2D, plot: Plot, color: Str) {
  pen.save()
  pen.stroke_style = color
  pen.line_width = 3
  pen.set_line_dash([12.0, 8.0])
  pen.stroke_rect(pixels(plot.left), pixels(plot.top), pixels(plot.width), pixels(plot.height))
  pen.restore()
}
