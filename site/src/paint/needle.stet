// The needle, which glides to wherever the next cross goes.
import browser
import ../rules/figure { Figure }
import ../rules/threads { Color }
import ./surface { full_height, line, pixels, square }

// With nothing to do, it's left stuck in the corner of the cloth.
const resting_place = (2.0 * square, full_height - 2.0 * square)

const length = 150.0

pub type Needle {
  tip: (F64, F64) = resting_place,
  // The thread runs back to here, which trails after the tip.
  anchor: (F64, F64) = resting_place,
  thread: Color? = none,
}

pub fn Needle.new() -> Needle { Needle {} }

pub fn Needle.follow(edit self, figure: Figure?, elapsed: F64) {
  var target = resting_place
  @thread = none
  if figure is some(stitching) and stitching.next_cross() is some(cross) {
    at = stitching.placement.square_of(cross)
    target = (pixels(at.column) + square / 2.0, pixels(at.row) + square / 2.0)
    @thread = cross.color
  }

  is_resting = @thread is none
  @tip = toward(@tip, target, elapsed * (if is_resting { 1.5 } else { 22.0 }))
  @anchor = toward(@anchor, @tip, elapsed * 12.0)
}

fn toward(from: (F64, F64), to: (F64, F64), share: F64) -> (F64, F64) {
  step = min(share, 1.0)
  (from.0 + (to.0 - from.0) * step, from.1 + (to.1 - from.1) * step)
}

pub fn Needle.paint(self, pen: CanvasRenderingContext2D, seconds: F64) {
  lift = if @thread is none { 0.0 } else { 14.0 + 14.0 * (seconds * 19.0).sin() }
  tip = (@tip.0 + lift * 0.6, @tip.1 - lift * 0.8)
  eye = (tip.0 + length * 0.6, tip.1 - length * 0.8)

  pen.save()
  pen.line_cap = :round
  pen.stroke_style = "rgb(50 30 10 / 0.22)"
  pen.line_width = 6
  line(pen, (tip.0 + lift * 0.3, @tip.1), (eye.0 + 28.0, eye.1 + 44.0))
  paint_steel(pen, tip, eye)
  if @thread is some(color) {
    paint_thread(pen, color, eye, @anchor, (seconds * 3.0).sin())
  }

  pen.restore()
}

fn paint_steel(pen: CanvasRenderingContext2D, tip: (F64, F64), eye: (F64, F64)) {
  pen.begin_path()
  pen.move_to(tip.0, tip.1)
  pen.line_to(eye.0 - 5.0, eye.1 - 4.0)
  pen.quadratic_curve_to(eye.0 + 14.0, eye.1 - 19.0, eye.0 + 5.0, eye.1 + 4.0)
  pen.close_path()
  pen.fill_style = "#e8edf2"
  pen.fill()
  pen.stroke_style = "#4d5560"
  pen.line_width = 2
  pen.stroke()
  pen.line_width = 3
  line(pen, (eye.0 + 2.0, eye.1 - 3.0), (eye.0 - 7.0, eye.1 + 9.0))
}

fn paint_thread(
  pen: CanvasRenderingContext2D,
  color: Color,
  eye: (F64, F64),
  anchor: (F64, F64),
  swing: F64,
) {
  pen.begin_path()
  pen.move_to(anchor.0, anchor.1)
  pen.bezier_curve_to(
    anchor.0 - 50.0 + swing * 18.0,
    anchor.1 - 70.0,
    eye.0 - 110.0,
    eye.1 - 50.0 + swing * 14.0,
    eye.0,
    eye.1,
  )
  pen.quadratic_curve_to(eye.0 + 36.0, eye.1 + 14.0, eye.0 + 34.0 + swing * 8.0, eye.1 + 62.0)
  pen.stroke_style = "rgb(50 30 10 / 0.35)"
  pen.line_width = 7
  pen.stroke()
  pen.stroke_style = color.shade
  pen.line_width = 4.5
  pen.stroke()
}
