// The two questions whose yes gives up a sampler for good, and which samplers each yes is about.
import widgets/dialog
import ./hand
import ./rules/hoop { Save }
import ./session

// New cloth gives up this tab's sampler, and also the saved one if that's this same cloth with a
// finished figure that this tab lacks. Another tab can change what would be lost while the question
// is open, and then it's asked again.
pub fn offer_new_cloth() {
  loop {
    (cloth, other) = (session.cloth, session.other_on_this_cloth())
    detail = if other is some(save) {
      "This sampler and the other tab's, with {finished_in(save)}, will both be gone for good. To keep either, save its picture first."
    } else {
      "This sampler will be gone for good. To keep it, save a picture first."
    }

    if not await dialog.confirm(
      "Start a new cloth?",
      detail: detail,
      accept: "Start again",
      is_destructive: true,
    ) {
      return
    }

    if session.cloth == cloth and session.other_on_this_cloth()?.finished() == other?.finished() {
      hand.put_back()
      return session.start_again(other)
    }
  }
}

// Only one of two samplers can be saved, so a tab that's apart can play on only in the other's
// place.
pub fn offer_to_keep(other: Save) {
  if await dialog.confirm(
    "Keep this sampler?",
    detail: "The other tab's, with {finished_in(other)}, will be gone for good.",
    accept: "Keep this one",
    is_destructive: true,
  ) {
    // The other tab may have played on, and the yes was for its whole sampler.
    newest = session.newest_save() else other
    session.keep_instead_of(if newest.cloth == other.cloth { newest } else { other })
  }
}

fn finished_in(save: Save) -> Text {
  save.finished().size.with_noun("finished figure", "finished figures")
}
