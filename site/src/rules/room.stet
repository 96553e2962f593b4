// Looks for bare cloth.
import ./figure { Placement }
import ./motif { Motif }
import ./plot { Plot, Square, cloth_height, cloth_width, whole_cloth }

// Centers a motif on a square, as nearly as the edges of the cloth allow.
pub fn centered(motif: Motif, middle: Square, is_mirrored: Bool = false) -> Placement {
  chart = motif.chart()
  left = (middle.column - chart.width / 2).clamp(0, cloth_width - chart.width)
  top = (middle.row - chart.height / 2).clamp(0, cloth_height - chart.height)
  Placement { motif, left, top, is_mirrored }
}

// The first place, in reading order, where a motif overlaps none of these plots.
pub fn first_room(taken: [Plot], motif: Motif, within: Plot = whole_cloth) -> Placement? {
  chart = motif.chart()
  for top in within.top..=within.bottom() - chart.height {
    var left = within.left
    while left <= within.right() - chart.width {
      plot = Plot { left, top, width: chart.width, height: chart.height }
      in_the_way = taken.first_where(other => other.overlaps(plot))
        else return Placement { motif, left, top }
      left = in_the_way.right()
    }
  }

  none
}

test "a pattern is centered on a square, but never hangs off the cloth" {
  expect centered(:pattern(:sheep), Square { column: 50, row: 30 })
    == Placement { motif: :pattern(:sheep), left: 43, top: 25 }
  expect centered(:pattern(:sheep), Square { column: -9, row: 99 })
    == Placement { motif: :pattern(:sheep), left: 0, top: 50 }
}

test "room is found in the last corner, and not if that's a square too small" {
  above = Plot { left: 0, top: 0, width: 96, height: 54 }
  beside = Plot { left: 0, top: 54, width: 89, height: 6 }
  expect first_room([above, beside], :pattern(:heart))
    == Placement { motif: :pattern(:heart), left: 89, top: 54 }
  expect first_room([above, Plot { ..beside, width: 90 }], :pattern(:heart)) is none
}

test "room can be looked for in just a part of the cloth" {
  within = Plot { left: 20, top: 10, width: 12, height: 6 }
  taken = Plot { left: 0, top: 0, width: 25, height: 60 }
  expect first_room([taken], :pattern(:heart), within: within)
    == Placement { motif: :pattern(:heart), left: 25, top: 10 }
  expect first_room([Plot { ..taken, width: 26 }], :pattern(:heart), within: within) is none
}
