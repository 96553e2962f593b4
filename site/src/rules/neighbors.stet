// What figures do to those near them.
import ./figure { Figure, Placement }
import ./patterns { Pattern }
import ./plot { Plot, Square }

// Two figures are near if no more than this many squares lie between them, both across and down.
pub const reach = 4

pub type Effect = helps | frightens

pub table effect_of(source: Pattern, target: Pattern) -> Effect? {
  :fox      | :hen   => :frightens
  :heart    | :hen   => :helps
  :sheepdog | :sheep => :helps
  :beehive  | :cornflower or :marigold or :poppy or :bramble => :helps
  :cottage  | :wheel => :helps
  :oak      | :moth  => :helps
  :bramble  | :fox   => :helps
  _         | _      => none
}

pub fn minds_neighbors(pattern: Pattern) -> Bool {
  Pattern.all.any(
    other => effect_of(pattern, other) is not none or effect_of(other, pattern) is not none
  )
}

pub fn are_near(a: Plot, b: Plot) -> Bool {
  gap_across = max(a.left - b.right(), b.left - a.right())
  gap_down = max(a.top - b.bottom(), b.top - a.bottom())
  gap_across <= reach and gap_down <= reach
}

// This is nearness without gaps or edges: two plots are near just if one has a square within five
// steps of a square of the other, both across and down, which leaves four between them.
pub proof fn near_is_within_five_squares(a: Plot, b: Plot) {
  require a.is_on_cloth() and b.is_on_cloth()
  require a.width > 0 and a.height > 0 and b.width > 0 and b.height > 0
  claim are_near(a, b) == any here: Square {
    any there: Square {
      a.has(here) and b.has(there) and are_within_five(here, there)
    }
  }

  spec closest = closest_square(a, Square { column: b.left, row: b.top })
  spec facing = closest_square(b, closest)
  prove a.has(closest) and b.has(facing) and are_near(a, b) == are_within_five(closest, facing)
}

spec fn are_within_five(a: Square, b: Square) -> Bool {
  -5 <= a.column - b.column <= 5 and -5 <= a.row - b.row <= 5
}

spec fn closest_square(plot: Plot, to: Square) -> Square {
  Square {
    column: max(plot.left, min(to.column, plot.right() - 1)),
    row: max(plot.top, min(to.row, plot.bottom() - 1)),
  }
}

// What one figure does to another from where it is, once both are finished.
pub fn effect_between(source: Placement, target: Placement) -> Effect? {
  effect = try effect_of(try source.motif.as_pattern(), try target.motif.as_pattern())
  if are_near(source.plot(), target.plot()) { effect } else { none }
}

// A lively figure works twice as fast as a steady one, and the others don't work at all.
pub type Mood = unfinished | lifeless | frightened | steady | lively

pub fn mood_of(figure: Figure, figures: [Figure]) -> Mood {
  claim (result == :unfinished) == not figure.is_finished()
  claim (result == :lifeless) == (figure.is_finished() and figure.placement.motif is :ornament(_))

  // Any hen near a finished fox is frightened, whatever else is near her, and nothing else ever is.
  claim (result == :frightened)
    == (figure.is_finished() and figure.pattern() == :hen and any fox in figures {
      fox.pattern() == :fox and fox.is_finished() and are_near(fox.plot(), figure.plot())
    })

  // Any other finished figure is lively just if one of its helpers is finished and near.
  claim if result is :steady | :lively {
    (result == :lively) == any helper in figures {
      helper.pattern() is some(source)
        and figure.pattern() is some(target)
        and effect_of(source, target) == :helps
        and helper.is_finished()
        and are_near(helper.plot(), figure.plot())
    }
  }

  if not figure.is_finished() { return :unfinished }
  if figure.placement.motif is :ornament(_) { return :lifeless }
  if figures.any(other => acts_on(other, figure, :frightens)) { return :frightened }
  if figures.any(other => acts_on(other, figure, :helps)) { return :lively }
  :steady
}

pub fn acts_on(source: Figure, target: Figure, effect: Effect) -> Bool {
  source.is_finished() and effect_between(source.placement, target.placement) == effect
}
