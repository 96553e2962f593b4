// The sentences that the page uses about patterns and ornaments.
import unicode
import ./rules/alphabet { LetterSize }
import ./rules/border { Direction, shortest }
import ./rules/figure { Figure }
import ./rules/game { Game, Refusal, bluebird_speed, ticks_a_second }
import ./rules/lettering { LineFault }
import ./rules/motif { Motif }
import ./rules/neighbors { Mood, effect_of }
import ./rules/pantry { shelf_size }
import ./rules/patterns { Pattern }
import ./rules/shop { missing_for, missing_for_color, pennies_a_cross, price_of }
import ./rules/spinning { skein }
import ./rules/threads { Color, recipe }

pub const shelf_rule =
  "The basket holds {shelf_size} of each good. Any more is sold for a penny each."

// Joins words as a sentence would, as in "a, b and c".
pub fn listed(words: [Text], last_word: Str = "and") -> Text {
  last = words.last() else return ""
  if words.size == 1 { last } else { "{words[..words.size - 1].join(", ")} {last_word} {last}" }
}

// A motif's name where it stands alone, as in a heading. words.tests has all four ways to name one.
pub fn title(motif: Motif) -> Text {
  match motif {
    :pattern(pattern) => pattern.label
    :ornament(ornament) => match ornament.shape {
      :lettering(lettering) => "“{lettering.line}”"
      :border(border) => "{border.design.label} border"
    }
  }
}

// Its name inside a sentence. Lettering's line is left out, since it's too long for the guide.
pub fn noun(motif: Motif) -> Text {
  if is_lettering(motif) { "lettering" } else { title(motif).lower_ascii() }
}

// The same with lettering's line, which tells one button from another.
pub fn noun_with_line(motif: Motif) -> Text {
  if is_lettering(motif) { "lettering {title(motif)}" } else { noun(motif) }
}

// Any copy of a pattern will do, but an ornament is the one that the player has made.
pub fn noun_with_article(motif: Motif) -> Text {
  article = match motif {
    :pattern(:oak) => "an"
    :pattern(_) => "a"
    :ornament(_) => "that"
  }

  "{article} {noun(motif)}"
}

fn is_lettering(motif: Motif) -> Bool { motif.as_ornament()?.shape is some(:lettering(_)) }

pub fn now_on_sale(patterns: [Pattern]) -> Text {
  "Now on sale: {listed(patterns.map(pattern => noun(:pattern(pattern))))}."
}

pub fn pennies(count: Int) -> Text { count.with_noun("penny", "pennies") }

pub fn how_to_spin(color: Color) -> Text {
  "A wheel spins {color.name} from {listed(recipe(color).map(good => good.label.lower_ascii()))}."
}

pub fn purpose(motif: Motif) -> Text {
  match motif {
    :pattern(pattern) => way_of_life(pattern)
    :ornament(_) => "An ornament. It never comes alive, and makes no difference to its neighbors."
  }
}

// What a pattern does once it's finished, and how it gets on with its neighbors.
fn way_of_life(pattern: Pattern) -> Text {
  var sentences = List<Text>()
  if job(pattern) is some(sentence) { sentences.push(sentence) }
  for other in Pattern.all {
    match effect_of(other, pattern) {
      some(:helps) => sentences.push("Twice as fast near {noun_with_article(:pattern(other))}.")
      some(:frightens) => sentences.push("Stops near {noun_with_article(:pattern(other))}.")
      none => {}
    }

    if effect_of(pattern, other) == :frightens {
      sentences.push("Frightens any {noun(:pattern(other))} nearby.")
    }
  }

  helped = Pattern.all.filter(other => effect_of(pattern, other) == :helps)
  if not helped.is_empty() {
    nouns = helped.map(other => noun(:pattern(other)))
    sentences.push("Doubles the pace of any {listed(nouns, last_word: "or")} nearby.")
  }

  sentences.join(" ")
}

fn job(pattern: Pattern) -> Text? {
  if pattern == :bluebird {
    return "Speeds the needle by {bluebird_speed} crosses a second, up to {ticks_a_second}."
  }

  often = "every {pattern.seconds} seconds"
  match pattern.job {
    :grow(good) => "Gives {good.label.lower_ascii()} {often}."
    :earn(count) => "Earns {pennies(count)} {often}."
    :spin => "Spins {skein} lengths of floss {often}, in whichever color the queue needs first."
    :keep_company => none
  }
}

pub table mood(mood: Mood, motif: Motif) -> Str {
  :unfinished | :ornament(_) => "not finished"
  :unfinished | _            => "not finished, so not alive yet"
  :lifeless   | _            => "finished"
  :frightened | _            => "frightened by a fox"
  :steady     | _            => "alive and well"
  :lively     | _            => "working twice as fast"
}

pub fn refusal(game: Game, motif: Motif, reason: Refusal) -> Text {
  figures = game.sampler.figures
  match reason {
    :not_on_sale => {
      colors = if motif is :ornament(_) { "color" } else { "colors" }
      "First finish {one_of_each(missing_for(figures, motif))}, to supply its {colors}."
    }
    :too_dear => "You're {pennies(price_of(figures, motif) - game.pantry.pennies)} short."
    :no_room => "It would overlap another figure there."
  }
}

// What a color costs in an ornament, or what it waits for.
pub fn supply(figures: [Figure], color: Color) -> Text {
  missing = missing_for_color(figures, color)
  if missing.is_empty() {
    return "{color.label} costs {pennies(pennies_a_cross(color))} a cross."
  }

  "{color.label} is locked. It waits for {one_of_each(missing)} to be finished."
}

fn one_of_each(patterns: [Pattern]) -> Text {
  listed(patterns.map(pattern => noun_with_article(:pattern(pattern))))
}

pub const line_rule = "A line may have A to Z, digits, spaces and . , ' - & ! ?"

pub fn line_fault(fault: LineFault, size: LetterSize) -> Text {
  match fault {
    :empty => "Type something to stitch. {line_rule}"
    :unknown(character) => "{quoted(character)} can't be stitched. {line_rule}"
    :too_long(count) =>
      "That's {count} characters, and a line of {size.name} ones has {size.longest} at most."
  }
}

pub fn length_rule(direction: Direction) -> Text {
  "A border going {direction.name} is from {shortest} to {direction.longest} squares long."
}

// A character that wouldn't show between quotes goes by its number.
fn quoted(character: Str) -> Text {
  codes = character.chars.list()
  if codes.any(
    code => code != ' ' and unicode.is_printable(code) and not unicode.is_default_ignorable(code)
  ) {
    return "“{character}”"
  }

  "The unseen character {codes.map(code => "U+{u32(code).hex(4).upper_ascii()}").join(" ")}"
}

expect listed([]) == "" and listed(["a"]) == "a" and listed(["a", "b", "c"]) == "a, b and c"
