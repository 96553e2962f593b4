// The bare cloth.
import browser
import random
import ../rules/plot { cloth_height, cloth_width }
import ./surface { full_height, full_width, pixels, square, stamp }

pub fn linen() -> HTMLCanvasElement {
  stamp(full_width, full_height, pen => {
    pen.fill_style = "#dccaa6"
    pen.fill_rect(0, 0, full_width, full_height)
    paint_slubs(pen)
    paint_weave(pen)
  })
}

// Real linen has threads that run paler or darker for a while. The seed is fixed, so that it's the
// same piece of cloth at every visit.
fn paint_slubs(pen: CanvasRenderingContext2D) {
  var rng = random.new(1790)
  for count in 0..2400 {
    (x, y) = (rng.float() * full_width, rng.float() * full_height)
    length = 60.0 + rng.float() * 360.0
    pen.fill_style = if rng.below(2) == 0 {
      "rgb(255 250 235 / 0.13)"
    } else {
      "rgb(120 90 45 / 0.05)"
    }

    if count % 2 == 0 {
      pen.fill_rect(x - length / 2.0, y, length, 3)
    } else {
      pen.fill_rect(x, y - length / 2.0, 3, length)
    }
  }
}

// There's a hole for the needle at each corner of each square.
fn paint_weave(pen: CanvasRenderingContext2D) {
  pen.fill_style = "rgb(110 80 40 / 0.07)"
  for column in 0..=cloth_width { pen.fill_rect(pixels(column) - 1.0, 0, 2, full_height) }
  for row in 0..=cloth_height { pen.fill_rect(0, pixels(row) - 1.0, full_width, 2) }

  hole = square / 5.0
  pen.fill_style = "rgb(95 68 32 / 0.17)"
  for row in 0..=cloth_height {
    for column in 0..=cloth_width {
      pen.fill_rect(pixels(column) - hole / 2.0, pixels(row) - hole / 2.0, hole, hole)
    }
  }
}
