// A line of lettering, and how it's read from what the player types.
import unicode
import ./alphabet { LetterSize, characters }

pub data Lettering { line: Text, size: LetterSize }
  where 1 <= line.size <= size.longest
    and line.bytes.all(character => characters.bytes.has(character))
    and line[0] != ' '
    and line[line.size - 1] != ' '

pub type LineFault = empty | unknown(character: Text) | too_long(characters: Int)

pub fn Lettering.read(typed: Str, size: LetterSize) -> Lettering fails LineFault {
  line = typed.trim_chars(" ").replace("’", "'").replace("‘", "'")

  // An accent that's typed after its letter is named together with it.
  for character in unicode.graphemes(line) {
    if not character.upper_ascii().bytes.all(byte => characters.bytes.has(byte)) {
      fail LineFault.unknown(character)
    }
  }

  if line.is_empty() { fail LineFault.empty }
  if line.size > size.longest { fail LineFault.too_long(line.size) }
  Lettering { line: line.upper_ascii(), size }
}

// One bare column separates the characters.
pub fn Lettering.width(self) -> Int { @line.size * (@size.width + 1) - 1 }

pub fn Lettering.has_cross(self, column: Int, row: Int) -> Bool {
  (at, within) = (column / (@size.width + 1), column % (@size.width + 1))
  within < @size.width and @size.has_cross(@line[at], within, row)
}
