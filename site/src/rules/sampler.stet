// The cloth, the floss and the needle. Only this file can change them, so its claims hold whatever
// the rest of the page does.
import json { Json }
import ./figure { Figure, Placement }
import ./patterns { starters }
import ./threads { Color }

pub type Sampler {
  // They're in the order that they were bought, which a move doesn't change. The unfinished ones
  // are the queue.
  pub readonly figures: List<Figure>,
  // The position in `figures` of the one that got a cross at the needle's last turn. It's none if
  // the needle had to wait then, or that figure has been unpicked.
  pub readonly needle: Size?,
  spools: Map<Color, Size>,
  // All the floss that has ever been put on the spools.
  supplied: Map<Color, Size>,
}
  // Figures are on the cloth, and never overlap.
  claim every figure in @figures { figure.plot().is_on_cloth() }
  // allow(slow-guard): The cloth has room for 480 figures at most.
  claim every later in 0..@figures.size {
    every earlier in 0..later {
      not @figures[earlier].plot().overlaps(@figures[later].plot())
    }
  }
  // Every length that was ever supplied is on its spool, or is one cross of its own color.
  claim every color in Color.all {
    (@spools.get(color) else 0) + @figures.sum(figure => figure.used(color))
      == (@supplied.get(color) else 0)
  }
  // No other change can make floss out of nothing, or lose any.
  claim every method except [add_floss] { @supplied == old @supplied }
  // A finished figure stays for good.
  claim every method { keeps_finished(old self, self) }
  // Between its turns, nothing gives the needle a figure, or takes it from one that's still there.
  // That goes by a figure's place, so `move` has a claim of its own for it.
  claim every method except [stitch, move] { keeps_needle(old self, self) }

pub Sampler is Json

pub spec fn keeps_finished(before: Sampler, after: Sampler) -> Bool {
  every figure in before.figures {
    if figure.is_finished() { after.figures.has(figure) }
  }
}

pub spec fn keeps_needle(before: Sampler, after: Sampler) -> Bool {
  at = before.needle else return after.needle is none
  figure = before.figures.get(at) else return true
  if after.needle is some(now) {
    after.figures.get(now) == figure
  } else {
    not after.figures.has(figure)
  }
}

// A bare cloth, with just the floss for one of each starter.
pub fn Sampler.new() -> Sampler {
  claim result.figures.is_empty()

  var sampler = Sampler { figures: [], needle: none, spools: Map(), supplied: Map() }
  for pattern in starters {
    for color in Color.all { sampler.add_floss(color, pattern.chart().lengths(color)) }
  }

  sampler
}

pub fn Sampler.floss(self, color: Color) -> Size { @spools.get(color) else 0 }

pub fn Sampler.add_floss(edit self, color: Color, lengths: Size) {
  claim @figures == old @figures
  claim every other: Color {
    @floss(other) == old @floss(other) + (if other == color { lengths } else { 0 })
  }

  @spools.get_or_insert(color, 0) += lengths
  @supplied.get_or_insert(color, 0) += lengths
}

pub fn Sampler.has_room(self, placement: Placement) -> Bool {
  plot = placement.plot()
  plot.is_on_cloth() and not @figures.any(figure => figure.plot().overlaps(plot))
}

// Puts a figure at the end of the queue, or returns false if there's no room for it there.
pub fn Sampler.place(edit self, placement: Placement, paid: Size) -> Bool {
  claim result == old @has_room(placement)
  claim if result { @figures == old @figures + [Figure { placement, paid }] }
  claim if not result { identical(self, old self) }

  if not @has_room(placement) { return false }
  @figures.push(Figure { placement, paid })
  true
}

// Whether a queued figure lies at `from`, and would fit at `to` if it weren't in its own way.
pub fn Sampler.can_move(self, from: Placement, to: Placement) -> Bool {
  plot = to.plot()
  @is_queued(from)
    and to.motif == from.motif
    and plot.is_on_cloth()
    and not @figures.any(figure => figure.plot().overlaps(plot) and figure.placement != from)
}

pub fn Sampler.is_queued(self, placement: Placement) -> Bool {
  @figures.any(figure => figure.placement == placement and not figure.is_finished())
}

// Gives a queued figure another place, or returns false if it can't go there.
pub fn Sampler.move(edit self, from: Placement, to: Placement) -> Bool {
  claim result == old @can_move(from, to)
  claim if result { is_moved(old self, self, from, to) } else { identical(self, old self) }

  // A move never costs a figure its next cross, or lets another get ahead of it.
  claim @next_figure() == old @next_figure()

  if not @can_move(from, to) { return false }
  at = @figures.find_where(figure => figure.placement == from) else panic("no figure lies there")
  @figures[at].placement = to
  prove every other in 0..@figures.size { @can_continue(other) == old @can_continue(other) }
  true
}

// One figure has a new place, and may face the other way. It has the same crosses, price and turn
// in the queue, and the other figures, the needle and the spools are as they were.
pub spec fn is_moved(before: Sampler, after: Sampler, from: Placement, to: Placement) -> Bool {
  identical(after, Sampler { ..before, figures: after.figures })
    and to.motif == from.motif
    and after.figures.size == before.figures.size
    and every at in 0..before.figures.size {
      (was, now) = (before.figures[at], after.figures[at])
      now.placement == (if was.placement == from { to } else { was.placement })
        and now.stitched == was.stitched
        and now.paid == was.paid
    }
}

// Takes an unfinished figure off the cloth, and winds its floss back on the spools.
pub fn Sampler.unpick(edit self, at: Size) -> Figure? {
  claim (result is not none) == (at < old @figures.size and not (old @figures)[at].is_finished())
  claim if result is none { identical(self, old self) }
  claim if result is some(figure) {
    figure == (old @figures)[at]
      and @figures == (old @figures)[..at] + (old @figures)[at + 1..]
      and every color: Color { @floss(color) == old @floss(color) + figure.used(color) }
  }

  figure = try @figures.get(at)
  if figure.is_finished() { return none }
  @spools = wound_back(@spools, figure)
  _ = @figures.remove(at)
  @needle = match @needle {
    some(needle) if needle > at => needle - 1
    some(needle) if needle < at => needle
    else => none
  }

  figure
}

fn wound_back(spools: Map<Color, Size>, figure: Figure) -> Map<Color, Size> {
  claim every color: Color {
    result.get(color) == (spools.get(color) else 0) + figure.used(color)
  }

  Map.of(Color.all, color => (color, (spools.get(color) else 0) + figure.used(color)))
}

// Whether the figure at this position is unfinished, and there's floss for its next cross.
pub fn Sampler.can_continue(self, at: Size) -> Bool {
  claim result
    == (at < @figures.size
      and not @figures[at].is_finished()
      and @floss(@figures[at].chart().crosses[@figures[at].stitched].color) >= 1)

  cross = @figures.get(at)?.next_cross() else return false
  @floss(cross.color) > 0
}

// The needle stays with its figure for as long as it can. Otherwise, or if it has no figure, it
// goes to the earliest one that it can continue.
pub fn Sampler.next_figure(self) -> Size? {
  claim (result is none) == (every at in 0..@figures.size { not @can_continue(at) })
  claim if result is some(at) { @can_continue(at) }
  claim if @needle is some(needle) and @can_continue(needle) {
    result == needle
  } else {
    every earlier in 0..(result else 0) { not @can_continue(earlier) }
  }

  if @needle is some(needle) and @can_continue(needle) { return needle }
  for at in 0..@figures.size {
    if @can_continue(at) { return at }
  }

  none
}

// The needle's turn. It makes one cross, and returns the position of its figure. If no figure can
// be continued, it leaves the one that it had, and returns none.
pub fn Sampler.stitch(edit self) -> Size? {
  claim result == old @next_figure()
  claim if result is none { identical(self, Sampler { ..old self, needle: none }) }
  claim if result is some(at) { @needle == at and has_one_more_cross(old self, self, at) }

  // A figure is passed over only for the one that got a cross at the needle's last turn.
  claim every earlier in 0..(result else 0) {
    if old @can_continue(earlier) { result == old @needle }
  }

  @needle = @next_figure()
  at = try @needle
  cross = @figures[at].next_cross() else panic("the needle chose a finished figure")
  @spools[cross.color] = @floss(cross.color) - 1
  @figures[at].stitched += 1
  proof one_more_length((old @figures)[at], @figures[at])
  at
}

proof fn one_more_length(before: Figure, after: Figure) {
  require after.placement == before.placement and after.stitched == before.stitched + 1
  claim every color: Color {
    after.used(color)
      == before.used(color) + (if before.next_cross()?.color == color { 1 } else { 0 })
  }
}

// One figure has gained its next cross, for one length of that cross's color, and that is all.
spec fn has_one_more_cross(before: Sampler, after: Sampler, at: Size) -> Bool {
  figure = before.figures[at]
  cross = figure.next_cross() else return false
  after.figures.size == before.figures.size
    and after.figures[at].placement == figure.placement
    and after.figures[at].stitched == figure.stitched + 1
    and (every other in 0..before.figures.size {
      other == at or after.figures[other] == before.figures[other]
    })
    and every color: Color {
      after.floss(color) == before.floss(color) - (if color == cross.color { 1 } else { 0 })
    }
}

// This is the harm of an overlap, stated without plots: two figures' crosses on one square.
pub proof fn figures_share_no_square(sampler: Sampler, earlier: Size, later: Size) {
  require earlier < later < sampler.figures.size

  spec first = sampler.figures[earlier].placement
  spec second = sampler.figures[later].placement
  claim every a in first.chart().crosses {
    every b in second.chart().crosses { first.square_of(a) != second.square_of(b) }
  }
}

// And this is the harm of a figure that hangs over the edge: a cross with no cloth under it.
pub proof fn crosses_are_on_cloth(sampler: Sampler, at: Size) {
  require at < sampler.figures.size

  spec placement = sampler.figures[at].placement
  claim every cross in placement.chart().crosses {
    0 <= placement.square_of(cross).column < 96 and 0 <= placement.square_of(cross).row < 60
  }
}

// A figure can be moved just where it could be placed again if it were unpicked.
pub proof fn move_has_the_room_of_a_new_copy(
  sampler: Sampler,
  unpicked: Sampler,
  at: Size,
  to: Placement,
) {
  require at < sampler.figures.size and not sampler.figures[at].is_finished()
  require unpicked.figures == sampler.figures[..at] + sampler.figures[at + 1..]
  require to.motif == sampler.figures[at].placement.motif
  claim sampler.can_move(sampler.figures[at].placement, to) == unpicked.has_room(to)
}
