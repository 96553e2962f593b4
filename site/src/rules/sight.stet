// The part of the cloth that the player can see, however it's zoomed and the page is scrolled.
import page { Rect }
import extra/zoomable/zoom { Extent, Zoom, drawn_at, point_at }
import ./patterns { Pattern }
import ./plot { Plot, Square, cloth_height, cloth_width }
import ./room { centered }

// Rounding can leave this much of a square in the frame, which is far less than a pixel.
const sliver = 0.001

// A part of the frame, by its edges, as shares of the frame's width and height.
pub data Opening { left: F64, top: F64, right: F64, bottom: F64 }

const whole_frame = Opening { left: 0.0, top: 0.0, right: 1.0, bottom: 1.0 }

pub const closed = Opening { left: 0.0, top: 0.0, right: 0.0, bottom: 0.0 }

// The part of the frame that's on the screen, and below the guide.
pub fn opening_of(frame: Rect, guide: Rect, screen: Rect) -> Opening {
  Opening {
    left: max(0.0, (screen.x - frame.x) / frame.width),
    top: max(0.0, (max(screen.y, guide.y + guide.height) - frame.y) / frame.height),
    right: min(1.0, (screen.x + screen.width - frame.x) / frame.width),
    bottom: min(1.0, (screen.y + screen.height - frame.y) / frame.height),
  }
}

// The squares that show through an opening, in whole or in part.
pub fn squares_in_view(zoom: Zoom, opening: Opening = whole_frame) -> Plot {
  (left, right) = span_in_view(opening.left, opening.right, zoom.x, zoom.scale, cloth_width)
  (top, bottom) = span_in_view(opening.top, opening.bottom, zoom.y, zoom.scale, cloth_height)
  Plot { left, top, width: right - left, height: bottom - top }
}

fn span_in_view(from: F64, to: F64, middle: F64, scale: F64, squares: Int) -> (Int, Int) {
  if from >= to { return (0, 0) }

  // The frame is the size of the unzoomed cloth, so both can be measured in squares.
  length = F64(squares)
  extent = Extent(length, length)
  start = point_at(from * length, middle, scale, extent) * length + sliver
  end = point_at(to * length, middle, scale, extent) * length - sliver
  (start.floor().to_int_clamped(0, squares), end.ceil().to_int_clamped(0, squares))
}

// Where the middle of a square is drawn, as shares of the frame's width and height.
pub fn place_in_frame(zoom: Zoom, square: Square) -> (F64, F64) {
  whole = Extent(1.0, 1.0)
  across = drawn_at((F64(square.column) + 0.5) / F64(cloth_width), zoom.x, zoom.scale, whole)
  down = drawn_at((F64(square.row) + 0.5) / F64(cloth_height), zoom.y, zoom.scale, whole)
  (across, down)
}

// Pans no further than it takes to show all of a plot, or to fill the frame with one that's larger.
// A long ornament can fill it with just one end, so this then goes on until its middle shows.
pub fn panned_to(zoom: Zoom, plot: Plot) -> Zoom {
  middle = Plot { left: plot.middle().column, top: plot.middle().row, width: 1, height: 1 }
  slid_to(slid_to(zoom, plot), middle)
}

fn slid_to(zoom: Zoom, plot: Plot) -> Zoom {
  x = slid(zoom.x, zoom.scale, plot.left, plot.right(), cloth_width)
  y = slid(zoom.y, zoom.scale, plot.top, plot.bottom(), cloth_height)
  Zoom(scale: zoom.scale, x: x, y: y)
}

fn slid(middle: F64, scale: F64, start: Int, end: Int, squares: Int) -> F64 {
  at_start = F64(start) / F64(squares) + 0.5 / scale
  at_end = F64(end) / F64(squares) - 0.5 / scale
  middle.clamp(min(at_start, at_end), max(at_start, at_end))
}

test squares_in_view {
  Zoom()                               => Plot { left: 0, top: 0, width: 96, height: 60 }
  Zoom(scale: 2.0)                     => Plot { left: 24, top: 15, width: 48, height: 30 }
  Zoom(scale: 4.0)                     => Plot { left: 36, top: 22, width: 24, height: 16 }
  Zoom(scale: 4.0, x: 0.125, y: 0.875) => Plot { left: 0, top: 45, width: 24, height: 15 }
}

// The frame has 10 pixels to a square, and the guide is 100 high, at the top of the screen.
fn seen_at(top: F64, zoom: Zoom = Zoom()) -> Plot {
  screen = Rect { x: 0.0, y: 0.0, width: 1000.0, height: 400.0 }
  frame = Rect { x: 20.0, y: top, width: 960.0, height: 600.0 }
  squares_in_view(zoom, opening: opening_of(frame, Rect { ..screen, height: 100.0 }, screen))
}

test "a row that's behind the guide or off the screen isn't in view, unless some of it shows" {
  expect seen_at(100.0) == Plot { left: 0, top: 0, width: 96, height: 30 }
  expect seen_at(91.0) == Plot { left: 0, top: 0, width: 96, height: 31 }
  expect seen_at(90.0) == Plot { left: 0, top: 1, width: 96, height: 30 }
  expect seen_at(-499.0) == Plot { left: 0, top: 59, width: 96, height: 1 }
  expect seen_at(60.0, zoom: Zoom(scale: 2.0)) == Plot { left: 24, top: 17, width: 48, height: 15 }
  for top in [-900.0, -500.0, 400.0, 900.0] {
    expect seen_at(top).height == 0 and seen_at(top, zoom: Zoom(scale: 4.0)).height == 0
  }
}

test "panning brings any pattern's middle into view at the same zoom, and keeps the frame full" (
  visits: List<(Pattern, u8, u8)>,
  eighths: u8,
) {
  scale = 1.0 + F64(eighths % 25) / 8.0
  var zoom = Zoom(scale: scale)
  for (pattern, column, row) in visits {
    plot = centered(:pattern(pattern), Square { column: column % 96, row: row % 60 }).plot()
    zoom = panned_to(zoom, plot)
    expect squares_in_view(zoom).has(plot.middle()) and zoom.scale == scale
    for middle in [zoom.x, zoom.y] { expect (middle - 0.5).abs() + 0.5 / scale < 0.500001 }
  }
}

test "panning brings in the middle of a plot of any size, even one that's several frames long" (
  visits: List<(u8, u8, u8, u8)>,
  eighths: u8,
) {
  scale = 1.0 + F64(eighths % 25) / 8.0
  var zoom = Zoom(scale: scale)
  for (across, down, column, row) in visits {
    (width, height) = (96 - Int(across) % 96, 60 - Int(down) % 60)
    plot = Plot { left: Int(column) % (97 - width), top: Int(row) % (61 - height), width, height }
    zoom = panned_to(zoom, plot)
    expect squares_in_view(zoom).has(plot.middle()) and zoom.scale == scale
    for middle in [zoom.x, zoom.y] { expect (middle - 0.5).abs() + 0.5 / scale < 0.500001 }
  }
}
