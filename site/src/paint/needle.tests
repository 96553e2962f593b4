fn middle_of(column: Int, row: Int) -> Point { (pixels(column) + 10.0, pixels(row) + 10.0) }

// The widest stroke is 7 pixels.
fn is_whole(outline: Outline) -> Bool {
  points = outline.shadow[..] + outline.steel + outline.hole + outline.thread
  points.all(((x, y)) => 3.5 <= x <= 1916.5 and 3.5 <= y <= 1196.5)
}

test "the needle shows whole at every square, whichever corner it came from" {
  corner = each(middle_of(0, 0), middle_of(95, 0), middle_of(0, 59), middle_of(95, 59))
  for row in 0..60 {
    for column in 0..96 {
      var needle = Needle { thread: :red }
      needle.glide(corner, 1.0)

      // It's on its way after the first two of these, with its thread trailing.
      for elapsed in [0.01, 0.04, 1.0] {
        needle.glide(middle_of(column, row), elapsed)

        // It's at its lowest and its highest, with the thread swung each way.
        for seconds in [0.25, 0.41, 1.57, 1.73] { expect is_whole(needle.outline(seconds)) }
      }
    }
  }
}

test "the needle turns over once on its way to the top, and once on its way back" {
  var needle = Needle { thread: :red }
  var leans = List<Bool>()
  for row in [30, 9, 8, 9, 8, 12, 30] {
    needle.glide(middle_of(40, row), 1.0)
    leans.push(needle.leans_down)
  }

  expect leans == [false, false, true, true, true, true, false]
}
