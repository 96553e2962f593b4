// Whether several patterns can all be placed on what's left of the cloth. It's asked at each move
// of the pointer, so it works with rooms, which are rectangles of bare cloth that may overlap.
import ./figure { Column, Row }
import ./patterns { Pattern }
import ./plot { Plot, whole_cloth }

// A place that a pattern might have. No ornament needs room kept for it.
data Spot { pattern: Pattern, left: Column, top: Row }

fn Spot.plot(self) -> Plot {
  chart = @pattern.chart()
  Plot { left: @left, top: @top, width: chart.width, height: chart.height }
}

// Each of the patterns can have a place on the cloth, clear of what's taken and of the others.
pub spec fn has_layout(taken: [Plot], patterns: [Pattern]) -> Bool {
  any layout: List<Spot> {
    is_layout(patterns, layout) and every spot in layout { is_bare(taken, spot.plot()) }
  }
}

pub proof fn one_fits_alone(taken: [Plot], patterns: [Pattern], pattern: Pattern) {
  require patterns.has(pattern)
  claim if has_layout(taken, patterns) { has_layout(taken, [pattern]) }

  prove every layout: List<Spot> {
    if is_layout(patterns, layout) {
      is_layout([pattern], layout.filter(spot => spot.pattern == pattern))
    }
  }
}

spec fn is_layout(patterns: [Pattern], layout: [Spot]) -> Bool {
  (every pattern in patterns {
    any spot in layout { spot.pattern == pattern }
  })
    and (every spot in layout { patterns.has(spot.pattern) })
    and are_apart(layout)
}

spec fn are_apart(layout: [Spot]) -> Bool {
  every a in layout {
    every b in layout { a == b or not a.plot().overlaps(b.plot()) }
  }
}

spec fn is_bare(taken: [Plot], plot: Plot) -> Bool {
  plot.is_on_cloth() and every other in taken { not other.overlaps(plot) }
}

spec fn is_in_a_room(rooms: [Plot], plot: Plot) -> Bool {
  any room in rooms { room.covers(plot) }
}

spec fn fits_rooms(rooms: [Plot], patterns: [Pattern], layout: [Spot]) -> Bool {
  is_layout(patterns, layout) and every spot in layout { is_in_a_room(rooms, spot.plot()) }
}

pub fn fit_together(taken: [Plot], patterns: [Pattern]) -> Bool {
  claim result == has_layout(taken, patterns)

  var rooms: List<Plot> = [whole_cloth]
  for at, plot in taken {
    invariant every spot: Spot {
      if patterns.has(spot.pattern) {
        is_in_a_room(rooms, spot.plot()) == is_bare(taken[..at], spot.plot())
      }
    }

    rooms = rooms_around(rooms, plot, patterns)
  }

  lay_out(rooms, patterns) is not none
}

// In any layout, some pattern has all the others to its right or below it. That one can be slid up
// and left, into the corner of a room. So this tries each pattern in each corner, and gives up the
// cloth that's above and to the left of it.
fn lay_out(rooms: [Plot], patterns: [Pattern]) -> List<Spot>? {
  claim if result is some(layout) { fits_rooms(rooms, patterns, layout) }
  claim if result is none {
    every layout: List<Spot> { not fits_rooms(rooms, patterns, layout) }
  }

  if patterns.is_empty() { return some([]) }
  if not patterns.all(pattern => rooms.any(room => holds(room, pattern))) { return none }
  tries = patterns.flat_map(pattern => corners(rooms, pattern))
  for at, first in tries {
    invariant every layout: List<Spot> {
      if fits_rooms(rooms, patterns, layout) {
        every tried in tries[..at] { not can_start(tried, layout) }
      }
    }

    others = patterns.filter(pattern => pattern != first.pattern)
    given_up = Plot { left: 0, top: 0, width: first.plot().right(), height: first.plot().bottom() }
    left_over = rooms_around(rooms, given_up, others)
    if lay_out(left_over, others) is some(rest) { return rest + [first] }

    // The rest of a layout that started here would have fitted in what was left over.
    prove every layout: List<Spot> {
      if fits_rooms(rooms, patterns, layout) { not can_start(first, layout) }
    } by {
      spec rest = layout.filter(spot => spot.pattern != first.pattern)
      prove if can_start(first, layout) {
        every spot in rest { not given_up.overlaps(spot.plot()) }
      }

      prove if can_start(first, layout) { fits_rooms(left_over, others, rest) }
    }
  }

  // Every layout starts at one of the corners that were tried.
  prove every layout: List<Spot> {
    if fits_rooms(rooms, patterns, layout) {
      any tried in tries { can_start(tried, layout) }
    }
  } by {
    one_comes_first(layout)
    if layout.first_where(spot => comes_first(spot, layout)) is some(first) {
      prove any corner in corners(rooms, first.pattern) {
        corner.left <= first.left and corner.top <= first.top
      }
    }
  }

  none
}

// Whether the layout's first pattern could be slid up and left to this place.
spec fn can_start(corner: Spot, layout: [Spot]) -> Bool {
  any first in layout {
    comes_first(first, layout)
      and corner.pattern == first.pattern
      and corner.left <= first.left
      and corner.top <= first.top
  }
}

spec fn comes_first(first: Spot, layout: [Spot]) -> Bool {
  every other in layout { not is_before(other, first) }
}

// Whether some of one spot is neither right of another nor below it.
spec fn is_before(a: Spot, b: Spot) -> Bool {
  a != b and a.left < b.plot().right() and a.top < b.plot().bottom()
}

spec fn has_nothing_above(spot: Spot, layout: [Spot]) -> Bool {
  every other in layout {
    not (is_before(other, spot) and spot.left < other.plot().right())
  }
}

// Any layout has a pattern that comes first: the leftmost of those with nothing above them.
proof fn one_comes_first(layout: [Spot]) {
  require not layout.is_empty() and are_apart(layout)
  claim any first in layout { comes_first(first, layout) }

  highest = layout.min_by(spot => spot.top) else return
  prove has_nothing_above(highest, layout)
  open = layout.filter(spot => has_nothing_above(spot, layout))
  prove open.has(highest)
  first = open.min_by(spot => spot.left) else return
  before = layout.filter(other => is_before(other, first))
  if before.min_by(other => other.top) is some(other) {
    prove other.plot().right() <= first.left
    prove has_nothing_above(other, layout)
    prove open.has(other)
  }

  prove comes_first(first, layout)
}

fn holds(room: Plot, pattern: Pattern) -> Bool {
  pattern.chart().width <= room.width and pattern.chart().height <= room.height
}

// The pattern in each room's top left corner, unless another corner is as far up and as far left.
fn corners(rooms: [Plot], pattern: Pattern) -> List<Spot> {
  claim every corner in result {
    corner.pattern == pattern and is_in_a_room(rooms, corner.plot())
  }

  claim every room in rooms {
    if holds(room, pattern) {
      any corner in result { corner.left <= room.left and corner.top <= room.top }
    }
  }

  var found = List<Spot>()
  for room in rooms {
    if not holds(room, pattern) { continue }
    if found.any(other => other.left <= room.left and other.top <= room.top) { continue }
    found.retain(other => other.left < room.left or other.top < room.top)
    found.push(Spot { pattern, left: room.left, top: room.top })
  }

  found
}

// What's left of these rooms once a plot is taken, without those too small for any of the patterns.
fn rooms_around(rooms: [Plot], taken: Plot, patterns: [Pattern]) -> List<Plot> {
  claim every spot: Spot {
    if patterns.has(spot.pattern) {
      is_in_a_room(result, spot.plot())
        == (is_in_a_room(rooms, spot.plot()) and not taken.overlaps(spot.plot()))
    }
  }

  parts = rooms.flat_map(room => parts_around(room, taken))
  largest(parts.filter(part => patterns.any(pattern => holds(part, pattern))))
}

fn parts_around(room: Plot, taken: Plot) -> List<Plot> {
  if not room.overlaps(taken) { return [room] }
  [
    Plot { ..room, width: taken.left - room.left },
    Plot { ..room, height: taken.top - room.top },
    Plot { ..room, left: taken.right(), width: room.right() - taken.right() },
    Plot { ..room, top: taken.bottom(), height: room.bottom() - taken.bottom() },
  ]
}

// Leaves out each room that's inside another.
fn largest(rooms: [Plot]) -> List<Plot> {
  claim every room in result { rooms.has(room) }
  claim every room in rooms { is_in_a_room(result, room) }

  var kept = List<Plot>()
  for room in rooms {
    if kept.any(other => other.covers(room)) { continue }
    kept.retain(other => not room.covers(other))
    kept.push(room)
  }

  kept
}
