// Describes the pattern in the player's hand, or else whatever they're pointing at.
import ./hand
import ./rules/neighbors { mood_of }
import ./rules/patterns { Pattern }
import ./rules/shop { is_on_sale }
import ./session
import ./words

pub view Note() {
  live figure = if hand.held is none and hand.browsed is none { hand.pointed_figure } else { none }
  live pattern = hand.held?.pattern else hand.browsed else @figure?.pattern()

  <section class="panel note" aria-label="About the pattern">
    if @pattern is some(pattern) {
      <header>
        <h2>{pattern.label}</h2>
        <p id="standing">
          if @figure is some(figure) {
            {words.mood(mood_of(figure, session.figures))}
          } else {
            "{pattern.chart().width} × {pattern.chart().height} squares"
          }
        </p>
      </header>
      <p id="purpose">{words.purpose(pattern)}</p>
      <Floss pattern={pattern}/>
      if @figure is none and hand.held is none and not is_on_sale(session.figures, pattern) {
        <p id="lock">{words.refusal(session.game, pattern, :not_on_sale)}</p>
      }
    } else {
      <p class="idle">"Point at a pattern or a figure to see what it needs, and what it gives."</p>
    }
  </section>
}

view Floss(pattern: Pattern) {
  <ul aria-label="Floss that it takes">
    for color in pattern.chart().colors() {
      <li>
        <span class="swatch" style.background-color={color.shade}></span>
        "{pattern.chart().lengths(color)} {color.name}"
      </li>
    }
  </ul>
}
