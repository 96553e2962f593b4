// The title, and the buttons that act on the whole game.
import icons { Icon }
import widgets/dialog
import ./hand
import ./session
import ./sheets

pub view Masthead() {
  <header>
    <h1>"The Living Sampler"</h1>
    <button
      on.click={if session.is_apart { await offer_to_keep() } else { session.toggle_pause() }}
    >
      <Icon name={if session.is_paused { icons.play } else { icons.pause }}/>
      <span>
        if session.is_paused { "Resume" } else { "Pause" }
      </span>
    </button>
    <button aria-pressed={session.is_hurried} on.click={session.toggle_hurry()}>
      <Icon name={icons.fast_forward}/>
      <span>"Hurry"</span>
    </button>
    <button on.click={sheets.show(:framing)}>
      <Icon name={icons.image_down}/>
      <span>"Save picture"</span>
    </button>
    <button on.click={await offer_new_cloth()}>
      <Icon name={icons.rotate_ccw}/>
      <span>"New cloth"</span>
    </button>
    <button on.click={sheets.show(:help)}>
      <Icon name={icons.book_open}/>
      <span>"How to play"</span>
    </button>
  </header>
}

fn offer_new_cloth() {
  detail = "This sampler will be gone for good. To keep it, save a picture first."
  if await dialog.confirm(
    "Start a new cloth?",
    detail: detail,
    accept: "Start again",
    is_destructive: true,
  ) {
    hand.put_back()
    session.start_again()
  }
}

fn offer_to_keep() {
  other = session.newest_save() else return session.toggle_pause()
  count = other.game.sampler.figures.count(figure => figure.is_finished())
  finished = count.with_noun("finished figure", "finished figures")
  if await dialog.confirm(
    "Keep this sampler?",
    detail: "The other tab's, with {finished}, will be gone for good.",
    accept: "Keep this one",
    is_destructive: true,
  ) {
    session.keep_instead_of(other)
  }
}
