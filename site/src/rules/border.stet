// A border repeats a small design along a band. Its drawings are like the alphabet's: redrawing one
// would change samplers that are finished.
import ./plot { cloth_height, cloth_width }

pub const thickness = 3
pub const shortest = 4

const zigzag = """
  #...
  .#.#
  ..#.
  """

const diamonds = """
  .#..
  #.##
  .#..
  """

const battlements = """
  ###.
  #.#.
  #.##
  """

const vine = """
  .##...
  ######
  ....##
  """

pub table Design | label: Str   | drawing: Str {
  zigzag         | "Zigzag"     | zigzag
  diamond        | "Diamond"    | diamonds
  battlement     | "Battlement" | battlements
  vine           | "Vine"       | vine
}

const repeats: List<List<Text>> =
  Design.all.map(design => design.drawing.lines().map(row => Text(row)))

pub table Direction | label: Str | longest: Int {
  across            | "Across"   | cloth_width
  down              | "Down"     | cloth_height
}

pub data Border { design: Design, length: Int, direction: Direction }
  where shortest <= length <= direction.longest

pub fn Border.of_length(length: Int, design: Design, direction: Direction) -> Border? {
  if shortest <= length <= direction.longest { Border { design, length, direction } } else { none }
}

// Whether there's a cross this far along the band, and this far into its thickness.
pub fn Design.has_cross(self, along: Int, into: Int) -> Bool {
  row = repeats[Int(self)][into]
  row[along % row.size] == '#'
}
