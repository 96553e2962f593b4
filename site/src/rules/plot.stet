// Places on the cloth, which is measured in squares from its top left corner.
pub const cloth_width = 96
pub const cloth_height = 60

pub data Square { column: Int, row: Int }

// The rectangle of squares that a figure keeps to itself.
pub data Plot { left: Int, top: Int, width: Int, height: Int }

pub const whole_cloth = Plot { left: 0, top: 0, width: cloth_width, height: cloth_height }

pub fn Plot.right(self) -> Int { @left + @width }

pub fn Plot.bottom(self) -> Int { @top + @height }

pub fn Plot.middle(self) -> Square {
  Square { column: @left + @width / 2, row: @top + @height / 2 }
}

pub fn Plot.has(self, square: Square) -> Bool {
  @left <= square.column < @right() and @top <= square.row < @bottom()
}

pub fn Plot.is_on_cloth(self) -> Bool {
  0 <= @left and @right() <= cloth_width and 0 <= @top and @bottom() <= cloth_height
}

pub fn Plot.covers(self, other: Plot) -> Bool {
  @left <= other.left
    and other.right() <= @right()
    and @top <= other.top
    and other.bottom() <= @bottom()
}

pub fn Plot.overlaps(self, other: Plot) -> Bool {
  @left < other.right()
    and other.left < @right()
    and @top < other.bottom()
    and other.top < @bottom()
}

test "plots that touch don't overlap, and plots that share a corner square do" {
  plot = Plot { left: 10, top: 10, width: 5, height: 3 }
  expect not plot.overlaps(Plot { ..plot, left: 15 }) and not plot.overlaps(Plot { ..plot, top: 7 })
  expect plot.overlaps(Plot { ..plot, left: 14, top: 12 })
}
