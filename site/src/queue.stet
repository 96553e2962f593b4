// The figures that are still to be stitched, in the order that they were bought.
import icons { Icon }
import ./frame
import ./hand
import ./rules/figure { Figure }
import ./session
import ./thumbnail { Thumbnail }
import ./words

pub view Queue() {
  live waiting = session.figures.filter(figure => not figure.is_finished())

  <section class="panel queue" aria-label="Queue" tabindex="-1">
    <header><h2>"For the needle"</h2></header>
    if @waiting.is_empty() {
      <p class="idle">"Nothing is queued. The needle is resting."</p>
    } else {
      <ol>
        for figure in @waiting key (figure.placement.left, figure.placement.top) {
          <Row figure={figure}/>
        }
      </ol>
    }
  </section>
}

view Row(figure: Figure) {
  live color = figure.next_cross()?.color else :cream
  live is_out = session.game.sampler.floss(@color) == 0
  live has_needle = session.under_needle?.placement == figure.placement

  fn pick_up() {
    hand.pick_up_queued(figure.placement)
    frame.focus()
  }

  <li>
    <span class="picture">
      if figure.placement.motif is :ornament(_) {
        <Thumbnail motif={figure.placement.motif} longest={11}/>
      } else {
        <Thumbnail motif={figure.placement.motif}/>
      }
    </span>
    <span class="title">
      <b>{words.title(figure.placement.motif)}</b>
      <span class="state" class.out={@is_out}>
        if @is_out {
          "needs {@color.name}"
        } else if @has_needle {
          "stitching in {@color.name}"
        } else {
          "waiting its turn"
        }
      </span>
    </span>
    <progress aria-label="Crosses made" value={figure.stitched} max={figure.size()}></progress>
    <span class="count">"{figure.stitched}/{figure.size()}"</span>
    <button
      class="move ghost icon small"
      aria-label="Move the {words.noun_with_line(figure.placement.motif)}"
      data-tip="Move it for free, with its crosses"
      on.click={pick_up()}
    >
      <Icon name={icons.move}/>
    </button>
    <button
      class="unpick ghost icon small"
      aria-label="Unpick the {words.noun_with_line(figure.placement.motif)}"
      data-tip="Unpick it, and get back its floss and pennies"
      on.click={session.unpick(figure.placement)}
    >
      <Icon name={icons.scissors}/>
    </button>
  </li>
}
