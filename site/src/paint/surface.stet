// The canvases that everything is painted on.
import browser
import ../rules/plot { cloth_height, cloth_width }

// The side of one square of cloth, in a canvas's own pixels.
pub const square = 20.0

pub const full_width = pixels(cloth_width)
pub const full_height = pixels(cloth_height)

// When the browser resets its graphics, it wipes every canvas, even those that aren't in the page.
// This goes up each time that it gives one back.
pub var restorations = 0

task count_restorations {
  // The event doesn't bubble, and a listener lasts only as long as its task.
  document.on_contextrestored(_ => @restorations += 1, capture: true)
  await until false
}

// A browser that can't say is taken to have its graphics.
pub fn is_wiped(canvas: HTMLCanvasElement) -> Bool {
  pen = canvas.get_context("2d") else return true
  pen.is_context_lost() catch _ { false }
}

pub fn pixels(squares: Int) -> F64 { F64(squares) * square }

// Paints a picture once, on a canvas that isn't in the page, to be stamped wherever it's needed.
pub fn stamp(width: F64, height: F64, paint: fn(CanvasRenderingContext2D)) -> HTMLCanvasElement {
  canvas = document.create_element("canvas")
  canvas.width = width
  canvas.height = height
  paint(canvas.get_context("2d") else panic("this browser has no 2D canvas"))
  canvas
}

pub fn line(pen: CanvasRenderingContext2D, from: (F64, F64), to: (F64, F64)) {
  pen.begin_path()
  pen.move_to(from.0, from.1)
  pen.line_to(to.0, to.1)
  pen.stroke()
}
