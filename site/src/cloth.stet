// The cloth in its frame.
import browser
import ./frame { Frame }
import ./hand
import ./paint/surface { full_height, full_width }
import ./rules/plot { Square, cloth_height, cloth_width }
import ./scene { animate }
import ./session

pub view Cloth() {
  live finished = session.figures.count(figure => figure.is_finished())

  <Frame held={hand.held?.plot().middle()}>
    // allow(a11y): The arrows and Enter do all that a click does.
    <canvas
      id="cloth"
      width={full_width}
      height={full_height}
      tabindex="0"
      role="application"
      aria-label="The cloth, with {@finished.with_noun("finished figure", "finished figures")}"
      class.placing={hand.held is not none}
      on.mount={await animate(element)}
      on.pointermove={if not event.touch { hand.point_at(square_under(event)) }}
      on.pointerleave={if not event.touch { hand.point_away() }}
      // A stylus may touch the cloth without having hovered over it.
      on.pointerdown={if event.pen { hand.point_at(square_under(event)) }}
      on.click={click(event)}
      on.keydown={press(event)}
    ></canvas>
  </Frame>
}

fn square_under(event: PointerEvent) -> Square {
  column = (event.x / event.width * F64(cloth_width)).floor().to_int_clamped(0, cloth_width - 1)
  row = (event.y / event.height * F64(cloth_height)).floor().to_int_clamped(0, cloth_height - 1)
  Square { column, row }
}

// A finger hides what it's on, so a tap only moves the held figure, and a button puts it down.
fn click(event: PointerEvent) {
  // A figure is put down where it's been shown, so the click that does that never aims it first.
  claim before hand.put_down() { hand.point_at never called }

  if event.touch { hand.point_at(square_under(event)) } else { hand.put_down() }
}

// The arrows pan the frame, unless there's a figure in hand for them to move.
fn press(event: KeyEvent) {
  if hand.held is none { return }
  step = if event.shift { 5 } else { 1 }
  match event.key {
    "ArrowLeft" => hand.nudge(-step, 0)
    "ArrowRight" => hand.nudge(step, 0)
    "ArrowUp" => hand.nudge(0, -step)
    "ArrowDown" => hand.nudge(0, step)
    "Enter" => if not event.repeat { hand.put_down() }
    else => return
  }

  event.prevent_default()
  event.stop_propagation()
}
