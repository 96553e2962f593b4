// A finished figure, going about its life.
import browser
import ../rules/figure { Placement }
import ../rules/neighbors { Mood }
import ../rules/patterns { Pattern }
import ./motion { Pose, habit_of }
import ./stitches { Stamps, margin }
import ./surface { pixels, square }

pub fn paint_alive(
  pen: CanvasRenderingContext2D,
  stamps: Stamps,
  placement: Placement,
  pattern: Pattern,
  mood: Mood,
  seconds: F64,
) {
  plot = placement.plot()
  habit = habit_of(pattern)
  own_time = seconds * (if mood == :lively { 1.6 } else { 1.0 }) + F64(plot.left * 3 + plot.top)
  pose = if mood == :frightened {
    Pose { lean: 0.025 * (seconds * 30.0).sin() }
  } else {
    habit.pose(own_time)
  }

  pivot_x = if placement.is_mirrored { F64(plot.width) - habit.pivot.0 } else { habit.pivot.0 }
  angle = if placement.is_mirrored { -pose.angle } else { pose.angle }
  layers = stamps.layers(pattern, placement.is_mirrored)

  pen.save()
  pen.translate(pixels(plot.left), pixels(plot.top))
  pen.transform(1, 0, pose.lean, 1, -pose.lean * pixels(plot.height), 0)
  paint_posed(
    pen,
    layers.moving,
    Pose { ..pose, angle },
    (pivot_x * square, habit.pivot.1 * square),
  )
  pen.draw_image(layers.still, -margin, -margin)
  pen.restore()
}

fn paint_posed(
  pen: CanvasRenderingContext2D,
  layer: HTMLCanvasElement,
  pose: Pose,
  pivot: (F64, F64),
) {
  pen.save()
  pen.translate(pivot.0 + pose.shift.0 * square, pivot.1 + pose.shift.1 * square)
  pen.rotate(pose.angle)
  pen.scale(pose.stretch.0, pose.stretch.1)
  pen.draw_image(layer, -pivot.0 - margin, -pivot.1 - margin)
  pen.restore()
}
