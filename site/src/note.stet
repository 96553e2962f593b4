// Describes what's in the player's hand, or else whatever they're pointing at.
import ./hand
import ./rules/motif { Motif }
import ./rules/neighbors { mood_of }
import ./rules/shop { is_on_sale }
import ./session
import ./words

pub view Note() {
  live figure = if hand.held is none and hand.browsed is none { hand.pointed_figure } else { none }
  live motif = hand.held?.motif else hand.browsed else @figure?.placement.motif

  <section class="panel note" aria-label="About the pattern">
    if @motif is some(motif) {
      <header>
        <h2>{words.title(motif)}</h2>
        <p id="standing">
          if @figure is some(figure) {
            {words.mood(mood_of(figure, session.figures), motif)}
          } else {
            "{motif.chart().width} × {motif.chart().height} squares"
          }
        </p>
      </header>
      <p id="purpose">{words.purpose(motif)}</p>
      <Floss motif={motif}/>
      if @figure is none and hand.held is none and not is_on_sale(session.figures, motif) {
        <p id="lock">{words.refusal(session.game, motif, :not_on_sale)}</p>
      }
    } else {
      <p class="idle">"Point at a pattern or a figure to see what it needs, and what it gives."</p>
    }
  </section>
}

view Floss(motif: Motif) {
  <ul aria-label="Floss that it takes">
    for color in motif.chart().colors() {
      <li>
        <span class="swatch" style.background-color={color.shade}></span>
        "{motif.chart().lengths(color)} {color.name}"
      </li>
    }
  </ul>
}
