// What the page does to mark a harvest, or a figure's last stitch.
import widgets/toasts
import ./clock
import ./paint/cheers { Cheer, Occasion, cheer_seconds }
import ./rules/figure { Figure }
import ./rules/game { Harvest }
import ./rules/shop { unlocked_by }
import ./sheets
import ./words

pub var cheers: List<Cheer> = []

pub fn show_harvest(harvest: Harvest) { cheer_for(harvest.figure, :made(harvest.product)) }

// `figures` is the whole cloth, with this figure just finished. An ornament doesn't come alive, so
// nothing marks its last stitch.
pub fn celebrate(figure: Figure, figures: [Figure]) {
  if figure.placement.motif is :ornament(_) { return }
  cheer_for(figure, :finished)
  is_first =
    figures.count(other => other.pattern() == figure.pattern() and other.is_finished()) == 1
  if is_first and figure.pattern() == :peacock { sheets.show_unasked(:framing) }
  unlocked = unlocked_by(figures, figure)
  if not unlocked.is_empty() { toasts.show(words.now_on_sale(unlocked)) }
}

// A busy figure's newest label takes the place of its last, so that they don't pile up.
fn cheer_for(figure: Figure, occasion: Occasion) {
  @cheers.retain(cheer => cheer.plot != figure.plot() or cheer.occasion == :finished)
  @cheers.push(Cheer { plot: figure.plot(), occasion, began: clock.seconds })
}

pub fn drop_expired() {
  expired = clock.seconds - cheer_seconds
  @cheers.retain(cheer => cheer.began > expired)
}

pub fn clear() { @cheers = [] }
