// The pattern that the player is holding, and where on the cloth they're pointing.
import widgets/toasts
import ./frame
import ./rules/figure { Placement }
import ./rules/hoop { Hoop }
import ./rules/motif { Motif }
import ./rules/plot { Square }
import ./rules/room { centered, first_room }
import ./session
import ./words

// The held pattern, where it would go. Nothing is paid for it until it's put down.
pub var held: Placement? = none

// The card in the pattern book that the pointer or the focus is on.
pub var browsed: Motif? = none

var pointer: Square? = none

pub live pointed_figure = if @pointer is some(square) {
  session.figures.first_where(figure => figure.plot().has(square))
} else {
  none
}

pub live refusal = if @held is some(placement) { session.game.refusal(placement) } else { none }

pub live is_out_of_view = @held is some(placement) and not frame.shows(placement)

// The view moves only if it has no free place for the pattern.
pub fn pick_up(motif: Motif) {
  @held = first_room(session.plots, motif, within: frame.in_view)
    else first_room(session.plots, motif)
    else Placement { motif, left: 0, top: 0 }
  bring_into_view()
}

pub fn bring_into_view() {
  if @held is some(placement) { frame.pan_to(placement) }
}

pub fn put_back() { @held = none }

pub fn browse(motif: Motif?) { @browsed = motif }

pub fn point_away() { @pointer = none }

pub fn point_at(square: Square) {
  @pointer = square
  @browsed = none
  if @held is some(placement) {
    @held = centered(placement.motif, square, is_mirrored: placement.is_mirrored)
  }
}

pub fn nudge(across: Int, down: Int) {
  middle = @held?.plot().middle() else return
  point_at(Square { column: middle.column + across, row: middle.row + down })
  bring_into_view()
}

pub fn mirror() {
  if edit @held is some(placement) and placement.motif is :pattern(_) {
    placement.is_mirrored = not placement.is_mirrored
  }
}

pub fn put_down() {
  // No pattern is bought while it's out of view.
  claim before Hoop.buy(_, bought) { last frame.shows(bought) returned true }

  placement = @held else return
  if not frame.shows(placement) { return bring_into_view() }
  if session.buy(placement) is some(reason) {
    toasts.show(words.refusal(session.game, placement.motif, reason), kind: :warning, duration: 3s)
  } else {
    @held = none
  }
}
