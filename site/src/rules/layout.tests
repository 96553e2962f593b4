import ./helpers { finished }
import ./figure { Figure }

const all_four: List<Pattern> = [:peacock, :moth, :bramble, :oak]

// Takes all of the cloth but a rectangle in its top left corner.
fn all_but(width: Int, height: Int) -> List<Plot> {
  [Plot { ..whole_cloth, left: width }, Plot { ..whole_cloth, top: height }]
}

test "patterns fit together in just enough cloth, and not in a square less" {
  expect fit_together(all_but(39, 35), all_four)
  expect not fit_together(all_but(38, 35), all_four) and not fit_together(all_but(39, 34), all_four)
  expect fit_together(all_but(0, 0), [])
}

test "patterns are found a layout even if no straight line can part them" {
  // These four go round a gap like the sails of a windmill, and every other square is taken.
  sails = [
    finished(:peacock, 0, 0), finished(:moth, 29, 15), finished(:bramble, 27, 26),
    finished(:oak, 16, 24),
  ]
  var taken = List<Plot>()
  for top in 0..60 {
    for left in 0..96 {
      square = Plot { left, top, width: 1, height: 1 }
      if not sails.any(sail => sail.plot().overlaps(square)) { taken.push(square) }
    }
  }

  expect fit_together(taken, all_four)
  expect not fit_together(taken + [Plot { left: 39, top: 36, width: 1, height: 1 }], all_four)
}

// A search for the cloth that takes longest came up with this one.
const scattered: List<Figure> = [
  finished(:heart, 2, 41), finished(:heart, 44, 50), finished(:heart, 27, 20),
  finished(:heart, 77, 15), finished(:heart, 25, 28), finished(:heart, 3, 30),
  finished(:cornflower, 6, 0), finished(:heart, 40, 12), finished(:heart, 5, 20),
  finished(:heart, 88, 32), finished(:heart, 25, 1), finished(:cornflower, 22, 45),
  finished(:heart, 46, 43), finished(:poppy, 1, 47), finished(:heart, 69, 30),
  finished(:heart, 6, 13), finished(:heart, 89, 7), finished(:poppy, 23, 34),
  finished(:cornflower, 66, 39), finished(:heart, 54, 0), finished(:bluebird, 65, 52),
  finished(:heart, 29, 13), finished(:heart, 78, 53), finished(:heart, 89, 38),
  finished(:sheep, 61, 0), finished(:heart, 41, 6), finished(:heart, 76, 23),
]

test "a hard cloth is quick to settle" {
  taken = scattered.map(figure => figure.plot())
  for _ in 0..20 { expect not fit_together(taken, all_four) }
  expect fit_together(taken, [:peacock])
}
