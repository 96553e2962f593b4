// Whether several patterns can all be placed on what's left of the cloth.
import ./figure { Placement }
import ./patterns { Pattern }
import ./plot { Plot }

// Each of the patterns can have a place on the cloth, clear of what's taken and of the others.
pub spec fn has_layout(taken: [Plot], patterns: [Pattern]) -> Bool {
  any layout: List<Placement> {
    is_layout(patterns, layout) and every placement in layout { is_bare(taken, placement.plot()) }
  }
}

spec fn is_layout(patterns: [Pattern], layout: [Placement]) -> Bool {
  (every pattern in patterns {
    any placement in layout { placement.pattern == pattern }
  })
    and (every placement in layout { patterns.has(placement.pattern) })
    and are_apart(layout)
}

spec fn are_apart(layout: [Placement]) -> Bool {
  every a in layout {
    every b in layout { a == b or not a.plot().overlaps(b.plot()) }
  }
}

spec fn is_bare(taken: [Plot], plot: Plot) -> Bool {
  plot.is_on_cloth() and every other in taken { not other.overlaps(plot) }
}
