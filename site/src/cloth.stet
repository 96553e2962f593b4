// The cloth in its frame.
import browser
import ./paint/figures { paint_plan, paint_stitches }
import ./paint/stitches { Stamps }
import ./paint/surface { full_height, full_width }
import ./session

pub view Cloth() {
  live finished = session.figures.count(figure => figure.is_finished())

  <div class="frame">
    <canvas
      id="cloth"
      width={full_width}
      height={full_height}
      role="img"
      aria-label="The cloth, with {@finished.with_noun("finished figure", "finished figures")}"
      on.mount={await animate(element)}
    ></canvas>
  </div>
}

fn animate(canvas: HTMLCanvasElement) {
  pen = canvas.get_context("2d", alpha: false) else return
  stamps = Stamps()
  loop {
    paint(pen, stamps)
    _ = await Window.next_frame()
  }
}

fn paint(pen: CanvasRenderingContext2D, stamps: Stamps) {
  pen.draw_image(stamps.linen, 0, 0)
  for figure in session.figures {
    if not figure.is_finished() { paint_plan(pen, stamps, figure) }
    paint_stitches(pen, stamps, figure)
  }
}
