// The line above the cloth. It gives advice, or the choices for what's in the player's hand.
import icons { Icon }
import ./advice { advice_for, forecasts }
import ./frame
import ./hand
import ./rules/figure { Placement }
import ./session
import ./words

pub live next_step = advice_for(session.figures)

pub view Guide() {
  // On a magnified page, it keeps its usual size at the top of the screen while a figure is held.
  live is_pinned = hand.held is not none and frame.is_magnified

  <div
    class="guide"
    class.pinned={@is_pinned}
    style.translate={if @is_pinned { "{frame.screen.x}px {frame.screen.y}px" } else { "none" }}
    style.scale={if @is_pinned { 1.0 / frame.magnification } else { 1.0 }}
  >
    <p id="guide" role="status">
      if hand.held is some(placement) {
        <Outlook placement={placement}/>
      } else if session.is_apart {
        "This sampler isn't saved, since another tab has saved a different one. Resume to keep this one."
      } else if session.is_paused {
        "The needle and every figure are paused."
      } else {
        {@next_step.text}
      }
    </p>
    if hand.held is some(placement) {
      <div class="choices">
        <button
          class="primary small"
          disabled={hand.refusal is not none and not hand.is_out_of_view}
          on.click={hand.put_down()}
        >
          if hand.is_moving { "Move here" } else { "Stitch here" }
        </button>
        if placement.motif is :pattern(_) {
          <button class="small" on.click={mirror()}>
            <Icon name={icons.arrow_left_right}/>"Mirror"
          </button>
        }
        <button class="small" on.click={hand.put_back()}>"Put back"</button>
      </div>
    }
  </div>
}

// The focus goes back to the cloth, so that the arrows and Enter still steer the held figure.
fn mirror() {
  hand.mirror()
  frame.focus()
}

view Outlook(placement: Placement) {
  live foreseen = forecasts(hand.others, placement)

  if hand.fits_nowhere {
    <span class="bad">
      "This cloth has no room left for {words.noun_with_article(placement.motif)}."
    </span>
  } else if hand.refusal is some(reason) {
    <span class="bad">{words.refusal(session.game, placement.motif, reason)}</span>
  } else if @foreseen.is_empty() {
    "Choose a place for the {words.noun(placement.motif)}. Once finished, it stays for good."
  } else {
    for forecast in @foreseen key forecast.text {
      <span class={if forecast.is_bad { "bad" } else { "good" }}>
        "{forecast.text} "
      </span>
    }
  }
}
