// Crosses, and whole figures made of them, painted ahead of time.
import browser
import ../rules/chart { Cross }
import ../rules/figure { Placement }
import ../rules/ornament { Ornament, Shape }
import ../rules/patterns { Pattern }
import ../rules/threads { Color }
import ./linen { linen }
import ./surface { line, pixels, square, stamp }

// A stamp has this much room all round, for the ends of the thread and its shadow.
pub const margin = 4.0

// A figure is in two layers, so that one of them can move.
pub data Layers { still: HTMLCanvasElement, moving: HTMLCanvasElement }

pub type Stamps {
  pub readonly linen: HTMLCanvasElement,
  crosses: List<HTMLCanvasElement>,
  figures: Map<(Pattern, Bool), Layers>,
  ornaments: Map<(Shape, Color), HTMLCanvasElement> = Map(),
  restorations: Int,
}

pub fn Stamps.new() -> Stamps {
  var stamps = Stamps {
    linen: linen(),
    crosses: Color.all.map(cross_stamp),
    figures: Map(),
    restorations: surface.restorations,
  }

  for pattern in Pattern.all {
    for is_mirrored in [false, true] {
      placement = Placement { motif: :pattern(pattern), left: 0, top: 0, is_mirrored }
      stamps.figures[(pattern, is_mirrored)] = Layers {
        still: stamps.layer(placement, false),
        moving: stamps.layer(placement, true),
      }
    }
  }

  stamps
}

// Ornaments are too many to paint ahead. This keeps stamps for just those that are about to show.
// It also paints all the stamps again if the browser has wiped them.
pub fn Stamps.stock(edit self, ornaments: [Ornament]) {
  if @restorations != surface.restorations { self = Stamps() }
  var stocked = Map<(Shape, Color), HTMLCanvasElement>()
  for ornament in ornaments {
    key = (ornament.shape, ornament.color)
    if stocked.has(key) { continue }
    stocked[key] = @ornaments.get(key)
      else @layer(Placement { motif: :ornament(ornament), left: 0, top: 0 }, false)
  }

  @ornaments = stocked
}

pub fn Stamps.layers(self, pattern: Pattern, is_mirrored: Bool) -> Layers {
  @figures.get((pattern, is_mirrored)) else panic("a pattern has no stamp")
}

pub fn Stamps.paint_cross(self, pen: CanvasRenderingContext2D, placement: Placement, cross: Cross) {
  at = placement.square_of(cross)
  pen.draw_image(@crosses[Int(cross.color)], pixels(at.column) - margin, pixels(at.row) - margin)
}

// Paints the whole motif, standing still.
pub fn Stamps.paint_whole(self, pen: CanvasRenderingContext2D, placement: Placement) {
  (x, y) = (pixels(placement.left) - margin, pixels(placement.top) - margin)
  match placement.motif {
    :pattern(pattern) => {
      layers = @layers(pattern, placement.is_mirrored)
      for layer in [layers.moving, layers.still] { pen.draw_image(layer, x, y) }
    }
    :ornament(ornament) => {
      whole =
        @ornaments.get((ornament.shape, ornament.color)) else panic("an ornament has no stamp")
      pen.draw_image(whole, x, y)
    }
  }
}

fn Stamps.layer(self, placement: Placement, is_moving: Bool) -> HTMLCanvasElement {
  chart = placement.chart()
  stamp(pixels(chart.width) + 2.0 * margin, pixels(chart.height) + 2.0 * margin, pen => {
    pen.translate(margin, margin)
    for cross in chart.crosses {
      if cross.is_moving == is_moving { @paint_cross(pen, placement, cross) }
    }
  })
}

fn cross_stamp(color: Color) -> HTMLCanvasElement {
  (near, far) = (margin + square * 0.16, margin + square * 0.84)
  stamp(square + 2.0 * margin, square + 2.0 * margin, pen => {
    paint_strand(pen, color, (near, far), (far, near))
    paint_strand(pen, color, (near, near), (far, far))
  })
}

// One arm of a cross is its shadow, the thread, and a glint along the top of that.
fn paint_strand(pen: CanvasRenderingContext2D, color: Color, from: (F64, F64), to: (F64, F64)) {
  pen.line_cap = :round
  pen.stroke_style = "rgb(50 30 10 / 0.3)"
  pen.line_width = square * 0.48
  line(pen, (from.0, from.1 + 1.4), (to.0, to.1 + 1.4))
  pen.stroke_style = color.shade
  pen.line_width = square * 0.42
  line(pen, from, to)
  pen.stroke_style = if color == :gold or color == :teal {
    "rgb(255 255 225 / 0.4)"
  } else {
    "rgb(255 255 255 / 0.17)"
  }

  pen.line_width = square * 0.11
  line(pen, (from.0, from.1 - 1.6), (to.0, to.1 - 1.6))
}
