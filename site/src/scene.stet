// Paints the game on the cloth's canvas, frame after frame.
import browser
import ./cheering
import ./clock
import ./hand
import ./paint/cheers { paint_alarm }
import ./paint/figures { paint_held, paint_plan, paint_stitches }
import ./paint/invitation { paint_invitation }
import ./paint/life { paint_alive }
import ./paint/links { paint_links }
import ./paint/needle { Needle }
import ./paint/stitches { Stamps }
import ./rules/neighbors { mood_of }
import ./session

live moods = session.figures.map(figure => mood_of(figure, session.figures))
live motifs = session.figures.map(figure => figure.placement.motif)

live ornaments = (@motifs + (if hand.held is some(held) { [held.motif] } else { [] })).filter_map(
  motif => motif.as_ornament()
)

pub fn animate(canvas: HTMLCanvasElement) {
  pen = canvas.get_context("2d", alpha: false) else return
  var stamps = Stamps(), needle = Needle(), last_seconds = clock.seconds
  loop {
    is_calm = Window.matches_media("(prefers-reduced-motion: reduce)")

    // The queue can change during a pause, and then the needle goes straight to its place.
    elapsed = if session.is_paused { 1.0 } else { clock.seconds - last_seconds }
    needle.follow(session.under_needle, elapsed)
    last_seconds = clock.seconds

    stamps.stock(@ornaments)
    pen.draw_image(stamps.linen, 0, 0)
    if session.figures.is_empty() and hand.held is none { paint_invitation(pen, stamps) }
    paint_figures(pen, stamps, is_calm)
    if not is_calm {
      for cheer in cheering.cheers { cheer.paint(pen, clock.seconds) }
    }

    needle.paint(pen, if is_calm { 0.0 } else { clock.seconds })
    paint_hand(pen, stamps)
    _ = await Window.next_frame()
  }
}

fn paint_figures(pen: CanvasRenderingContext2D, stamps: Stamps, is_calm: Bool) {
  for at, figure in session.figures {
    if not figure.is_finished() { paint_plan(pen, stamps, figure) }
    if figure.pattern() is some(pattern) and figure.is_finished() and not is_calm {
      paint_alive(pen, stamps, figure.placement, pattern, @moods[at], clock.seconds)
    } else {
      paint_stitches(pen, stamps, figure)
    }
  }

  for at, figure in session.figures {
    if @moods[at] == :frightened { paint_alarm(pen, figure.plot()) }
  }
}

fn paint_hand(pen: CanvasRenderingContext2D, stamps: Stamps) {
  if hand.held is some(placement) {
    paint_held(pen, stamps, placement, hand.refusal is none)
    paint_links(pen, placement, session.figures)
  } else if hand.pointed_figure is some(figure) {
    paint_links(pen, figure.placement, session.figures)
  }
}
