// The sampler as a framed picture. It shows only real stitches, standing still.
import browser
import ../rules/figure { Figure }
import ./figures { paint_stitches }
import ./stitches { Stamps }
import ./surface { full_height, full_width }

const frame = 44.0
const mount = 76.0
const label_height = 110.0

pub const border = frame + mount
pub const picture_width = full_width + 2.0 * border
pub const picture_height = full_height + 2.0 * border + label_height

pub data Label { title: Text, detail: Text }

pub fn paint_keepsake(
  pen: CanvasRenderingContext2D,
  edit stamps: Stamps,
  figures: [Figure],
  label: Label,
) {
  stamps.stock(figures.filter_map(figure => figure.placement.motif.as_ornament()))
  paint_frame(pen)
  pen.save()
  pen.translate(border, border)
  pen.draw_image(stamps.linen, 0, 0)
  for figure in figures { paint_stitches(pen, stamps, figure) }
  pen.restore()
  paint_label(pen, label)
}

fn paint_frame(pen: CanvasRenderingContext2D) {
  bands = [
    (0.0, "#4d2e14"),
    (6.0, "#8a5a32"),
    (26.0, "#a87544"),
    (32.0, "#5a3719"),
    (frame, "#faf4e6"),
  ]
  for (inset, shade) in bands {
    pen.fill_style = shade
    pen.fill_rect(inset, inset, picture_width - 2.0 * inset, picture_height - 2.0 * inset)
  }

  pen.fill_style = "#a8946c"
  pen.fill_rect(border - 5.0, border - 5.0, full_width + 10.0, full_height + 10.0)
}

fn paint_label(pen: CanvasRenderingContext2D, label: Label) {
  top = border + full_height
  pen.text_align = :center
  pen.fill_style = "#38291c"
  pen.font = "italic 62px Palatino, Georgia, serif"
  pen.fill_text(label.title, picture_width / 2.0, top + 90.0, max_width: full_width)
  pen.fill_style = "#6e5b45"
  pen.font = "34px Palatino, Georgia, serif"
  pen.fill_text(label.detail, picture_width / 2.0, top + 146.0, max_width: full_width)
}
