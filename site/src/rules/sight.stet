// The part of a zoomed cloth that's in its frame.
import extra/zoomable/zoom { Extent, Zoom, point_at }
import ./plot { Plot, cloth_height, cloth_width }

// Rounding can leave this much of a square in the frame, which is far less than a pixel.
const sliver = 0.001

// The squares that show, in whole or in part.
pub fn squares_in_view(zoom: Zoom) -> Plot {
  (left, right) = span_in_view(zoom.x, zoom.scale, cloth_width)
  (top, bottom) = span_in_view(zoom.y, zoom.scale, cloth_height)
  Plot { left, top, width: right - left, height: bottom - top }
}

fn span_in_view(middle: F64, scale: F64, squares: Int) -> (Int, Int) {
  // The frame is the size of the unzoomed cloth, so both can be measured in squares.
  length = F64(squares)
  extent = Extent(length, length)
  start = point_at(0.0, middle, scale, extent) * length + sliver
  end = point_at(length, middle, scale, extent) * length - sliver
  (start.floor().to_int_clamped(0, squares), end.ceil().to_int_clamped(0, squares))
}

test squares_in_view {
  Zoom()                               => Plot { left: 0, top: 0, width: 96, height: 60 }
  Zoom(scale: 2.0)                     => Plot { left: 24, top: 15, width: 48, height: 30 }
  Zoom(scale: 4.0)                     => Plot { left: 36, top: 22, width: 24, height: 16 }
  Zoom(scale: 4.0, x: 0.125, y: 0.875) => Plot { left: 0, top: 45, width: 24, height: 15 }
}
