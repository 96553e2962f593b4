fn line_of(typed: Str, size: LetterSize = :large) -> Text { Lettering.read(typed, size).line }

test "a line is put in capitals, with plain apostrophes and no outer spaces" {
  expect line_of(" the ") == "THE" and line_of("it’s") == "IT'S" and line_of("‘tis") == "'TIS"
  expect line_of("  a  z 09.,'-&!?  ") == "A  Z 09.,'-&!?"
}

test "the first character that can't be stitched is named, as it was typed" {
  for (typed, named) in [
    ("café #1", "é"), ("cafe\u{301}", "e\u{301}"), ("#1 café", "#"), ("straße", "ß"), ("\tA", "\t"),
    ("A\u{a0}", "\u{a0}"), ("ı", "ı"), ("I ❤️ U", "❤️"), ("a line that is far too long;", ";"),
  ] {
    expect line_of(typed) fails LineFault.unknown(named)
  }
}

test "an empty line is refused" { expect line_of(each("", "   ")) fails LineFault.empty }

test "a line of more than 16 large or 24 small characters is refused, and never cut" {
  expect line_of(" ABCDEFGHIJKLMNO’ ") == "ABCDEFGHIJKLMNO'"
  expect line_of("ABCDEFGHIJKLMNOPQ") fails LineFault.too_long(17)
  expect line_of("ABCDEFGHIJKLMNOPQRSTUVWX", size: :small).size == 24
  expect line_of("ABCDEFGHIJKLMNOPQRSTUVW Y", size: :small) fails LineFault.too_long(25)
}

// A plain model of README.md's rule for a line of lettering, which goes a character at a time.
fn plainly_read(typed: Str, longest: Int) -> Text? {
  var line = "", spaces = 0
  for character in typed.chars {
    match character {
      ' ' => spaces += 1
      'a'..='z' | 'A'..='Z' | '0'..='9' | '.' | ',' | '\'' | '-' | '&' | '!' | '?' | '’' | '‘' => {
        if not line.is_empty() { line.add(" ".repeat(spaces)) }
        line.push_char(if character is '’' | '‘' { '\'' } else { character.upper_ascii() })
        spaces = 0
      }
      else => return none
    }
  }

  if 1 <= line.size <= longest { line } else { none }
}

fn try_to_read(typed: Str, size: LetterSize) -> Text? {
  line_of(typed, size: size) catch _ { return none }
}

test "whatever is typed is read as a plain model reads it" (keys: List<u8>, other: Text) {
  keyboard = "  aZ7’'&?".chars.list()
  likely = keys.map(key => "{keyboard[Int(key) % keyboard.size]}").join("")
  for typed in [likely, other, likely + other] {
    expect try_to_read(typed, :large) == plainly_read(typed, 16)
    expect try_to_read(typed, :small) == plainly_read(typed, 24)
  }
}

test "a line is as wide as its characters and the columns between them" {
  expect Lettering.read("ABCDEFGHIJKLMNOPQ", :small).width() == 67
  expect Lettering.read("Home sweet home", :large).width() == 89
}
