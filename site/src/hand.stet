// What the player is holding, and where on the cloth they're pointing. They may hold a pattern or
// an ornament that's still to be bought, or a queued figure that's being moved.
import widgets/toasts
import ./frame
import ./rules/figure { Placement }
import ./rules/game { Refusal }
import ./rules/hoop { Hoop }
import ./rules/motif { Motif }
import ./rules/plot { Square }
import ./rules/room { centered, first_room }
import ./session
import ./words

data Grip {
  // Where it would go. Nothing is paid for or moved until it's put down.
  placement: Placement,
  // Where a figure that's being moved lies in the meantime. A purchase has no such place.
  origin: Placement? = none,
}

var grip: Grip? = none

// The card in the pattern book that the pointer or the focus is on.
pub var browsed: Motif? = none

var pointer: Square? = none

pub live held = @grip?.placement
live origin = @grip?.origin
pub live is_moving = @origin is not none

// What putting it down would buy, unless it's a move.
pub live to_buy = if @is_moving { none } else { @held?.motif }

pub live pointed_figure = if @pointer is some(square) {
  session.figures.first_where(figure => figure.plot().has(square))
} else {
  none
}

// The figures that the held one has to get on with, which don't include itself.
pub live others = if @origin is some(origin) {
  session.figures.filter(figure => figure.placement != origin)
} else {
  session.figures
}

pub live refusal: Refusal? = match (@origin, @held) {
  (_, none) => none
  (none, some(placement)) => session.game.refusal(placement)
  (some(from), some(to)) => session.game.move_refusal(from, to)
}

// A figure that's being moved always has room, where it lies.
pub live fits_nowhere = @to_buy is some(motif) and first_room(session.plots, motif) is none

pub live is_out_of_view = @held is some(placement) and not frame.was_in_view(placement)

// The view moves only if it has no free place for the motif.
pub fn pick_up(motif: Motif) {
  placement = first_room(session.plots, motif, within: frame.framed_squares)
    else first_room(session.plots, motif)
    else Placement { motif, left: 0, top: 0 }
  @grip = Grip { placement }
  bring_into_view()
}

pub fn pick_up_queued(placement: Placement) {
  @grip = Grip { placement, origin: placement }
  bring_into_view()
}

pub fn bring_into_view() {
  if @held is some(placement) { frame.bring_into_view(placement) }
}

pub fn put_back() { @grip = none }

// The game goes on during a move, so the figure may be finished, unpicked or moved by another tab.
task let_go {
  run while @origin is some(origin) and not session.game.sampler.is_queued(origin)

  if session.figures.first_where(figure => figure.placement == @origin) is some(figure) {
    toasts.show("The {words.noun(figure.placement.motif)} is finished, so it stays where it is.")
  }

  put_back()
}

pub fn browse(motif: Motif?) { @browsed = motif }

pub fn point_away() { @pointer = none }

pub fn point_at(square: Square) {
  @pointer = square
  @browsed = none
  if edit @grip is some(grip) {
    grip.placement = centered(grip.placement.motif, square, is_mirrored: grip.placement.is_mirrored)
  }
}

pub fn nudge(across: Int, down: Int) {
  middle = @held?.plot().middle() else return
  point_at(Square { column: middle.column + across, row: middle.row + down })
  bring_into_view()
}

pub fn mirror() {
  if edit @grip is some(grip) and grip.placement.motif is :pattern(_) {
    grip.placement.is_mirrored = not grip.placement.is_mirrored
  }
}

pub fn put_down() {
  // Nothing is bought or moved to a place that's out of view.
  claim before Hoop.buy(_, bought) { last frame.is_in_view_now(bought) returned true }
  claim before Hoop.move(_, _, to) { last frame.is_in_view_now(to) returned true }

  // A figure that's being moved is never charged for as a new one.
  claim if old @grip?.origin is not none { Hoop.buy never called }

  placement = @grip?.placement else return
  old_place = @grip?.origin
  if not frame.is_in_view_now(placement) { return bring_into_view() }
  refused = match old_place {
    none => session.buy(placement)
    some(from) => session.move(from, placement)
  }

  if refused is some(reason) {
    toasts.show(words.refusal(session.game, placement.motif, reason), kind: :warning, duration: 3s)
  } else {
    put_back()
  }
}
