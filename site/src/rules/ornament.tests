import ./alphabet { LetterSize, characters }
import ./border { Design, Direction }
import ./helpers { bordered, lettered }

// The rows of an ornament once it has this many crosses, or all of them.
fn rows_of(ornament: Ornament, stitched: Int? = none) -> List<Text> {
  chart = ornament.chart
  made = chart.crosses[..stitched else chart.crosses.size]
  List.filled_by(chart.height, row => {
    marks = List.filled_by(
      chart.width,
      column => made.count(cross => cross.column == column and cross.row == row),
    )
    marks.map(count => [".", "#"][count]).join("")
  })
}

test "a large THE has 47 crosses, and its T is whole before anything else is begun" {
  the = lettered("THE", :large, :red)
  expect the.chart.colors() == [:red] and the.chart.lengths(:red) == 47
  expect rows_of(the) == [
    "#####.#...#.#####",
    "..#...#...#.#....",
    "..#...#...#.#....",
    "..#...#####.#####",
    "..#...#...#.#....",
    "..#...#...#.#....",
    "..#...#...#.#####",
  ]
  expect rows_of(the, stitched: 11)
    == rows_of(lettered("T", :large, :red)).map(row => row + ".".repeat(12))
}

test "a small THE has 29 crosses, and a space is as wide as a letter" {
  expect lettered("THE", :small, :gold).chart.lengths(:gold) == 29
  expect rows_of(lettered("T HE", :small, :gold)) == [
    "###.....#.#.###",
    ".#......#.#.#..",
    ".#......###.###",
    ".#......#.#.#..",
    ".#......#.#.###",
  ]
}

test "any line is its characters side by side, worked one at a time from the left" (
  picks: [u8; 24],
  count: u8,
  size: LetterSize,
  color: Color,
) {
  typed = picks[..1 + Int(count) % size.longest].map(
    pick => "{Char(characters[Int(pick) % characters.size])}"
  )
  line = typed.join("").trim()
  if line.is_empty() { return }
  alone = line.chars.list().map(character => if character == ' ' {
    List.filled(size.height, ".".repeat(size.width))
  } else {
    rows_of(lettered("{character}", size, color))
  })

  ornament = lettered(line, size, color)
  expect rows_of(ornament)
    == List.filled_by(size.height, row => alone.map(rows => rows[row]).join("."))
  order = ornament.chart.crosses.map(cross => cross.column / (size.width + 1))
  expect order == order.sorted() and ornament.chart.colors() == [color]
}

test "these are the borders" {
  expect Design.all.map(design => rows_of(bordered(design, 11, :across, :green))) == [
    ["#...#...#..", ".#.#.#.#.#.", "..#...#...#"],
    [".#...#...#.", "#.###.###.#", ".#...#...#."],
    ["###.###.###", "#.#.#.#.#.#", "#.###.###.#"],
    [".##....##..", "###########", "....##....#"],
  ]
  expect rows_of(bordered(:zigzag, 4, :down, :green)) == ["#..", ".#.", "..#", ".#."]
}

test "a border of any length is 3 thick and worked from its end, and a zigzag has a cross a square" {
  (design, direction) = (each(Design.all), each(Direction.all))
  for length in 4..=direction.longest {
    chart = bordered(design, length, direction, :green).chart
    expect (chart.width, chart.height) == if direction == :down { (3, length) } else { (length, 3) }
    order = chart.crosses.map(cross => if direction == :down { cross.row } else { cross.column })
    expect order == order.sorted() and Set.of(order).size == length
    if design == :zigzag { expect chart.lengths(:green) == length }
  }
}

test "a border is from 4 squares long to the cloth's whole width or height" {
  lengths = [-4, 0, 3, 4, 60, 61, 96, 97]
  expect lengths.filter(length => Border.of_length(length, :zigzag, :down) is not none) == [4, 60]
  expect lengths.filter(length => Border.of_length(length, :vine, :across) is not none)
    == [4, 60, 61, 96]
}
