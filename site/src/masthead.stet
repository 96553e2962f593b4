// The title, and the buttons that act on the whole game.
import icons { Icon }
import ./clock
import ./giving_up
import ./session
import ./sheets

pub view Masthead() {
  <header>
    <h1>"The Living Sampler"</h1>
    <button on.click={clock.pause_or_resume()}>
      <Icon name={if session.is_paused { icons.play } else { icons.pause }}/>
      <span>
        if session.is_paused { "Resume" } else { "Pause" }
      </span>
    </button>
    <button aria-pressed={clock.is_hurried} on.click={clock.toggle_hurry()}>
      <Icon name={icons.fast_forward}/>
      <span>"Hurry"</span>
    </button>
    <button on.click={sheets.show(:framing)}>
      <Icon name={icons.image_down}/>
      <span>"Save picture"</span>
    </button>
    <button on.click={await giving_up.offer_new_cloth()}>
      <Icon name={icons.rotate_ccw}/>
      <span>"New cloth"</span>
    </button>
    <button on.click={sheets.show(:help)}>
      <Icon name={icons.book_open}/>
      <span>"How to play"</span>
    </button>
  </header>
}
