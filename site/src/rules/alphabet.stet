// The characters that can be stitched, drawn square by square in two sizes. A save has only the
// words of its lettering, so redrawing a character would change samplers that are finished.

pub const characters = "ABCDEFGHIJKLMNOPQRSTUVWXYZ0123456789.,'-&!? "

const large_sheet = """
  .###. ####. .###. ####. ##### ##### .###. #...# .###. ..### #...# #.... #...#
  #...# #...# #...# #...# #.... #.... #...# #...# ..#.. ...#. #..#. #.... ##.##
  #...# #...# #.... #...# #.... #.... #.... #...# ..#.. ...#. #.#.. #.... #.#.#
  ##### ####. #.... #...# ##### ####. #.### ##### ..#.. ...#. ##... #.... #.#.#
  #...# #...# #.... #...# #.... #.... #...# #...# ..#.. ...#. #.#.. #.... #...#
  #...# #...# #...# #...# #.... #.... #...# #...# ..#.. #..#. #..#. #.... #...#
  #...# ####. .###. ####. ##### #.... .###. #...# .###. .##.. #...# ##### #...#

  #...# .###. ####. .###. ####. .#### ##### #...# #...# #...# #...# #...# #####
  #...# #...# #...# #...# #...# #.... ..#.. #...# #...# #...# #...# #...# ....#
  ##..# #...# #...# #...# #...# #.... ..#.. #...# #...# #...# .#.#. .#.#. ...#.
  #.#.# #...# ####. #...# ####. .###. ..#.. #...# #...# #.#.# ..#.. ..#.. ..#..
  #..## #...# #.... #.#.# #.#.. ....# ..#.. #...# .#.#. #.#.# .#.#. ..#.. .#...
  #...# #...# #.... #..#. #..#. ....# ..#.. #...# .#.#. ##.## #...# ..#.. #....
  #...# .###. #.... .##.# #...# ####. ..#.. .###. ..#.. #...# #...# ..#.. #####

  .###. ..#.. .###. .###. ...#. ##### ..##. ##### .###. .###. ..... ..... .##..
  #...# .##.. #...# #...# ..##. #.... .#... ....# #...# #...# ..... ..... ..#..
  #..## #.#.. ....# ....# .#.#. ####. #.... ...#. #...# #...# ..... ..... .#...
  #.#.# ..#.. ...#. ..##. #..#. ....# ####. ..#.. .###. .#### ..... ..... .....
  ##..# ..#.. ..#.. ....# ##### ....# #...# .#... #...# ....# ..... .##.. .....
  #...# ..#.. .#... #...# ...#. #...# #...# .#... #...# ...#. .##.. ..#.. .....
  .###. ##### ##### .###. ...#. .###. .###. .#... .###. .##.. .##.. .#... .....

  ..... .##.. ..#.. .###. .....
  ..... #..#. ..#.. #...# .....
  ..... #.#.. ..#.. ....# .....
  .###. .#... ..#.. ...#. .....
  ..... #.#.# ..#.. ..#.. .....
  ..... #..#. ..... ..... .....
  ..... .##.# ..#.. ..#.. .....
  """

const small_sheet = """
  .#. ##. .## ##. ### ### .## #.# ### ..# #.# #.. ###
  #.# #.# #.. #.# #.. #.. #.. #.# .#. ..# #.# #.. ###
  ### ##. #.. #.# ### ##. #.# ### .#. ..# ##. #.. #.#
  #.# #.# #.. #.# #.. #.. #.# #.# .#. #.# #.# #.. #.#
  #.# ##. .## ##. ### #.. .## #.# ### .#. #.# ### #.#

  ##. .#. ##. .#. ##. .## ### #.# #.# #.# #.# #.# ###
  #.# #.# #.# #.# #.# #.. .#. #.# #.# #.# #.# #.# ..#
  #.# #.# ##. #.# ##. .#. .#. #.# #.# #.# .#. .#. .#.
  #.# #.# #.. ##. #.# ..# .#. #.# #.# ### #.# .#. #..
  #.# .#. #.. .## #.# ##. .#. .## .#. ### #.# .#. ###

  ### .#. ##. ##. #.# ### .## ### ### ### ... ... .#.
  #.# ##. ..# ..# #.# #.. #.. ..# #.# #.# ... ... .#.
  #.# .#. .#. .#. ### ##. ### .#. ### ### ... ... ...
  #.# .#. #.. ..# ..# ..# #.# .#. #.# ..# ... .#. ...
  ### ### ### ##. ..# ##. ### .#. ### ##. .#. #.. ...

  ... .#. .#. ##. ...
  ... #.# .#. ..# ...
  ### .#. .#. .#. ...
  ... #.# ... ... ...
  ... .## .#. .#. ...
  """

// `longest` is the most characters that a line may have.
pub table LetterSize | label: Str | width: Int | height: Int | longest: Int | sheet: Str {
  large              | "Large"    | 5          | 7           | 16           | large_sheet
  small              | "Small"    | 3          | 5           | 24           | small_sheet
}

// For each size, the rows of each character.
const glyphs: List<List<List<Text>>> = LetterSize.all.map(size => cut_up(size.sheet))

fn cut_up(sheet: Str) -> List<List<Text>> {
  var found = List<List<Text>>()
  for strip in sheet.split_text("\n\n") {
    rows = strip.lines().map(row => row.words().list())
    for at in 0..rows[0].size { found.push(rows.map(row => Text(row[at]))) }
  }

  found
}

// Whether a character has a cross on this square of its own.
pub fn LetterSize.has_cross(self, character: u8, column: Int, row: Int) -> Bool {
  at = characters.bytes.find(character) else panic("this character has no drawing")
  glyphs[Int(self)][at][row][column] == '#'
}

test "every character is drawn at its size, no two are alike, and only the space is bare" {
  size = each(LetterSize.all)
  drawn = glyphs[Int(size)]
  expect drawn.size == characters.size and Set.of(drawn).size == drawn.size
  for at, rows in drawn {
    expect rows.size == size.height and rows.all(row => row.size == size.width)
    expect rows.any(row => row.has('#')) == (characters[at] != ' ')
  }
}
