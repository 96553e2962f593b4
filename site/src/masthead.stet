// The title, and the buttons that act on the whole game.
import icons { Icon }
import widgets/dialog
import ./clock
import ./hand
import ./rules/hoop { Save }
import ./session
import ./sheets

pub view Masthead() {
  <header>
    <h1>"The Living Sampler"</h1>
    <button on.click={pause_or_resume()}>
      <Icon name={if session.is_paused { icons.play } else { icons.pause }}/>
      <span>
        if session.is_paused { "Resume" } else { "Pause" }
      </span>
    </button>
    <button aria-pressed={clock.is_hurried} on.click={clock.toggle_hurry()}>
      <Icon name={icons.fast_forward}/>
      <span>"Hurry"</span>
    </button>
    <button on.click={sheets.show(:framing)}>
      <Icon name={icons.image_down}/>
      <span>"Save picture"</span>
    </button>
    <button on.click={await offer_new_cloth()}>
      <Icon name={icons.rotate_ccw}/>
      <span>"New cloth"</span>
    </button>
    <button on.click={sheets.show(:help)}>
      <Icon name={icons.book_open}/>
      <span>"How to play"</span>
    </button>
  </header>
}

pub action pause_or_resume() {
  skip if running

  if session.is_apart and session.newest_save() is some(other) {
    await offer_to_keep(other)
  } else {
    session.toggle_pause()
  }
}

// Another tab can change what would be lost while the question is open, and then it's asked again.
fn offer_new_cloth() {
  loop {
    (cloth, other) = (session.cloth, session.other_on_this_cloth())
    detail = if other is some(save) {
      "This sampler and the other tab's, with {finished_in(save)}, will both be gone for good. To keep either, save its picture first."
    } else {
      "This sampler will be gone for good. To keep it, save a picture first."
    }

    if not await dialog.confirm(
      "Start a new cloth?",
      detail: detail,
      accept: "Start again",
      is_destructive: true,
    ) {
      return
    }

    if session.cloth == cloth and session.other_on_this_cloth()?.finished() == other?.finished() {
      hand.put_back()
      return session.start_again(other)
    }
  }
}

fn offer_to_keep(other: Save) {
  if await dialog.confirm(
    "Keep this sampler?",
    detail: "The other tab's, with {finished_in(other)}, will be gone for good.",
    accept: "Keep this one",
    is_destructive: true,
  ) {
    // The other tab may have played on, and the yes was for its whole sampler.
    newest = session.newest_save() else other
    session.keep_instead_of(if newest.cloth == other.cloth { newest } else { other })
  }
}

fn finished_in(save: Save) -> Text {
  save.finished().size.with_noun("finished figure", "finished figures")
}
