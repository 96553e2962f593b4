// On a bare cloth, a faint sketch shows what a sampler can become.
import browser
import ../rules/figure { Placement }
import ./stitches { Stamps }
import ./surface { full_width, pixels }

const sketch: List<Placement> = [
  Placement { motif: :pattern(:peacock), left: 33, top: 3 },
  Placement { motif: :pattern(:cornflower), left: 21, top: 15 },
  Placement { motif: :pattern(:cornflower), left: 65, top: 15 },
  Placement { motif: :pattern(:bluebird), left: 17, top: 4 },
  Placement { motif: :pattern(:bluebird), left: 66, top: 4, is_mirrored: true },
  Placement { motif: :pattern(:sheep), left: 4, top: 17 },
  Placement { motif: :pattern(:sheep), left: 78, top: 17, is_mirrored: true },
  Placement { motif: :pattern(:fox), left: 9, top: 39 },
  Placement { motif: :pattern(:wheel), left: 41, top: 45 },
  Placement { motif: :pattern(:cottage), left: 58, top: 41 },
  Placement { motif: :pattern(:hen), left: 82, top: 46, is_mirrored: true },
]

pub fn paint_invitation(pen: CanvasRenderingContext2D, stamps: Stamps) {
  pen.save()
  pen.global_alpha = 0.3
  for placement in sketch { stamps.paint_whole(pen, placement) }
  pen.global_alpha = 1
  pen.fill_style = "#5a4228"
  pen.font = "italic 68px Palatino, Georgia, serif"
  pen.text_align = :center
  pen.fill_text("Whatever you stitch here will come alive.", full_width / 2.0, pixels(34))
  pen.restore()
}
