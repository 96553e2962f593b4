// The sentences that the page uses about patterns.
import ./rules/game { Game, Refusal }
import ./rules/patterns { Pattern }
import ./rules/shop { missing_for, price_of }

// Joins words as a sentence would, as in "a, b and c".
pub fn listed(words: [Text]) -> Text {
  last = words.last() else return ""
  if words.size == 1 { last } else { "{words[..words.size - 1].join(", ")} and {last}" }
}

pub fn name(pattern: Pattern) -> Text { pattern.label.lower_ascii() }

pub fn one(pattern: Pattern) -> Text {
  if pattern == :oak { "an oak" } else { "a {name(pattern)}" }
}

pub fn pennies(count: Int) -> Text { count.with_noun("penny", "pennies") }

pub fn refusal(game: Game, pattern: Pattern, reason: Refusal) -> Text {
  figures = game.sampler.figures
  match reason {
    :not_on_sale =>
      "First finish {listed(missing_for(figures, pattern).map(one))}, to supply its colors."
    :too_dear => "You're {pennies(price_of(figures, pattern) - game.pantry.pennies)} short."
    :no_room => "It would overlap another figure there."
  }
}

expect listed([]) == "" and listed(["a"]) == "a" and listed(["a", "b", "c"]) == "a, b and c"
