// The short-lived marks that say something has just happened to a figure.
import browser
import math { tau }
import ../rules/game { Product }
import ../rules/plot { Plot }
import ../rules/spinning { skein }
import ./surface { line, pixels }

pub const cheer_seconds = 1.6

pub type Occasion = made(Product) | finished

pub data Cheer { plot: Plot, occasion: Occasion, began: F64 }

pub fn Cheer.paint(self, pen: CanvasRenderingContext2D, seconds: F64) {
  age = ((seconds - @began) / cheer_seconds).clamp(0.0, 1.0)
  pen.save()
  pen.global_alpha = min(1.0, 3.0 * (1.0 - age))
  match @occasion {
    :made(product) => paint_product(pen, @plot, product, age)
    :finished => paint_burst(pen, @plot, age)
  }

  pen.restore()
}

fn paint_product(pen: CanvasRenderingContext2D, plot: Plot, product: Product, age: F64) {
  (count, shade) = match product {
    :good(good) => (1, good.shade)
    :pennies(pennies) => (pennies, "#c9772b")
    :floss(color) => (skein, color.shade)
  }

  paint_tag(pen, plot, 40.0 * age, "+{count}", shade)
}

// This stays over a hen for as long as she's frightened.
pub fn paint_alarm(pen: CanvasRenderingContext2D, plot: Plot) {
  (x, y) = (pixels(plot.left) + pixels(plot.width) / 2.0, max(pixels(plot.top) - 14.0, 22.0))
  pen.fill_style = "#a52a2f"
  pen.begin_path()
  pen.arc(x, y, 21, 0, tau)
  pen.fill()
  pen.fill_style = "#faf4e6"
  pen.fill_rect(x - 3.0, y - 13.0, 6, 16)
  pen.fill_rect(x - 3.0, y + 7.0, 6, 6)
}

// A little label over a figure, with a dot of color and a few characters.
fn paint_tag(pen: CanvasRenderingContext2D, plot: Plot, rise: F64, text: Str, shade: Str) {
  width = 46.0 + 15.0 * F64(text.size)
  left = pixels(plot.left) + (pixels(plot.width) - width) / 2.0
  middle = max(pixels(plot.top), 60.0) - rise
  pen.fill_style = "rgb(56 41 28 / 0.82)"
  pen.begin_path()
  pen.round_rect(left, middle - 18.0, width, 36, 18)
  pen.fill()

  pen.fill_style = shade
  pen.stroke_style = "#faf4e6"
  pen.line_width = 2
  pen.begin_path()
  pen.arc(left + 19.0, middle, 10, 0, tau)
  pen.fill()
  pen.stroke()

  pen.fill_style = "#faf4e6"
  pen.font = "bold 26px sans-serif"
  pen.fill_text(text, left + 35.0, middle + 9.0)
}

// A ring of golden crosses flies out from a figure as it comes alive.
fn paint_burst(pen: CanvasRenderingContext2D, plot: Plot, age: F64) {
  (across, down) = (pixels(plot.width) / 2.0, pixels(plot.height) / 2.0)
  spread = 0.7 + 0.8 * age.sqrt()
  pen.line_cap = :round
  pen.line_width = 5
  for ray in 0..16 {
    angle = F64(ray) / 16.0 * tau + age * 0.5
    x = pixels(plot.left) + across + angle.cos() * across * spread
    y = pixels(plot.top) + down + angle.sin() * down * spread
    pen.stroke_style = if ray % 2 == 0 { "#fffaf0" } else { "#d29b1e" }
    line(pen, (x - 8.0, y - 8.0), (x + 8.0, y + 8.0))
    line(pen, (x - 8.0, y + 8.0), (x + 8.0, y - 8.0))
  }
}
