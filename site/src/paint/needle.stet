// The needle, which glides to wherever the next cross goes.
import browser
import ../rules/figure { Figure }
import ../rules/threads { Color }
import ./surface { full_height, full_width, line, pixels, square }

// With nothing to do, it's left stuck in the corner of the cloth.
const resting_place = (2.0 * square, full_height - 2.0 * square)

const length = 150.0

// The needle and its thread reach this far from the tip, both across and up.
const reach = 9.0 * square

// The thread keeps this far inside the cloth, which is more than half its width.
const hem = 4.0

type Point = (F64, F64)

pub type Needle {
  tip: Point = resting_place,
  // The thread runs back to here, which trails after the tip.
  anchor: Point = resting_place,
  thread: Color? = none,
  // It leans up and to the right, unless that would take it off the cloth.
  leans_left: Bool = false,
  leans_down: Bool = false,
}

pub fn Needle.new() -> Needle { Needle {} }

pub fn Needle.follow(edit self, figure: Figure?, elapsed: F64) {
  var target = resting_place
  @thread = none
  if figure is some(stitching) and stitching.next_cross() is some(cross) {
    at = stitching.placement.square_of(cross)
    target = (pixels(at.column) + square / 2.0, pixels(at.row) + square / 2.0)
    @thread = cross.color
  }

  @glide(target, elapsed)
}

fn Needle.glide(edit self, target: Point, elapsed: F64) {
  is_resting = @thread is none
  @tip = toward(@tip, target, elapsed * (if is_resting { 1.5 } else { 22.0 }))
  @anchor = toward(@anchor, @tip, elapsed * 12.0)
  @leans_left = leans_away(full_width - @tip.0, @leans_left)
  @leans_down = leans_away(@tip.1, @leans_down)
}

// It turns back only once it's well clear of the edge, so that it doesn't flip at every cross.
fn leans_away(from_edge: F64, was_leaning_away: Bool) -> Bool {
  from_edge < (if was_leaning_away { 2.0 * reach } else { reach })
}

fn toward(from: Point, to: Point, share: F64) -> Point {
  step = min(share, 1.0)
  (from.0 + (to.0 - from.0) * step, from.1 + (to.1 - from.1) * step)
}

// The points that each part is drawn through. A curve stays between its points.
data Outline { shadow: [Point; 2], steel: [Point; 4], hole: [Point; 2], thread: [Point; 6] }

fn Needle.outline(self, seconds: F64) -> Outline {
  lift = if @thread is none { 0.0 } else { 14.0 + 14.0 * (seconds * 19.0).sin() }
  swing = (seconds * 3.0).sin()
  tip = @step(@tip, lift * 0.6, lift * 0.8)
  eye = @step(tip, length * 0.6, length * 0.8)
  Outline {
    shadow: [@step(@tip, lift * 0.9, 0.0), @step(eye, 28.0, -44.0)],
    steel: [tip, @step(eye, -5.0, 4.0), @step(eye, 14.0, 19.0), @step(eye, 5.0, -4.0)],
    hole: [@step(eye, 2.0, 3.0), @step(eye, -7.0, -9.0)],
    thread: [
      @anchor,
      on_cloth(@step(@anchor, swing * 18.0 - 50.0, 70.0)),
      on_cloth(@step(eye, -110.0, 50.0 - swing * 14.0)),
      eye,
      @step(eye, 36.0, -14.0),
      @step(eye, 34.0 + swing * 8.0, -62.0),
    ],
  }
}

// Goes right and up from a point, or whichever way the needle leans.
fn Needle.step(self, from: Point, across: F64, up: F64) -> Point {
  (
    from.0 + (if @leans_left { -across } else { across }),
    from.1 + (if @leans_down { up } else { -up }),
  )
}

fn on_cloth(point: Point) -> Point {
  (point.0.clamp(hem, full_width - hem), point.1.clamp(hem, full_height - hem))
}

pub fn Needle.paint(self, pen: CanvasRenderingContext2D, seconds: F64) {
  outline = @outline(seconds)
  pen.save()
  pen.line_cap = :round
  pen.stroke_style = "rgb(50 30 10 / 0.22)"
  pen.line_width = 6
  line(pen, outline.shadow[0], outline.shadow[1])
  paint_steel(pen, outline)
  if @thread is some(color) { paint_thread(pen, color, outline) }
  pen.restore()
}

fn paint_steel(pen: CanvasRenderingContext2D, outline: Outline) {
  [tip, side, crown, other_side] = outline.steel
  pen.begin_path()
  pen.move_to(tip.0, tip.1)
  pen.line_to(side.0, side.1)
  pen.quadratic_curve_to(crown.0, crown.1, other_side.0, other_side.1)
  pen.close_path()
  pen.fill_style = "#e8edf2"
  pen.fill()
  pen.stroke_style = "#4d5560"
  pen.line_width = 2
  pen.stroke()
  pen.line_width = 3
  line(pen, outline.hole[0], outline.hole[1])
}

fn paint_thread(pen: CanvasRenderingContext2D, color: Color, outline: Outline) {
  [anchor, slack, arch, eye, bend, end] = outline.thread
  pen.begin_path()
  pen.move_to(anchor.0, anchor.1)
  pen.bezier_curve_to(slack.0, slack.1, arch.0, arch.1, eye.0, eye.1)
  pen.quadratic_curve_to(bend.0, bend.1, end.0, end.1)
  pen.stroke_style = "rgb(50 30 10 / 0.35)"
  pen.line_width = 7
  pen.stroke()
  pen.stroke_style = color.shade
  pen.line_width = 4.5
  pen.stroke()
}
