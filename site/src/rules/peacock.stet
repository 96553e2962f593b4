// Keeping room on the cloth for the peacock, and for the figures that it needs.
import ./figure { Figure, Placement }
import ./layout { has_layout }
import ./patterns { Pattern }
import ./room { first_room }
import ./shop { copies }

pub type RoomLost = for_peacock | for_suppliers

// What a placing would leave no room for, of what there's room for now.
pub fn room_lost(figures: [Figure], placement: Placement) -> RoomLost? {
  spec placed = figures + [Figure { placement, paid: 0 }]
  spec is_at_stake = not is_on(placed, :peacock)
  claim (result == :for_peacock)
    == (is_at_stake and peacock_fits(figures) and not peacock_fits(placed))
  claim (result == :for_suppliers)
    == (is_at_stake and all_fit(figures) and peacock_fits(placed) and not all_fit(placed))

  // The peacock is never lost with no warning, and no warning is a false alarm.
  claim if is_at_stake and all_fit(figures) and not all_fit(placed) { result is not none }
  claim if all_fit(placed) { result is none }

  if placement.pattern == :peacock or copies(figures, :peacock) > 0 { return none }
  plots = figures.map(figure => figure.plot())
  is_crowded_out = first_room(plots, :peacock) is not none
    and first_room(plots + [placement.plot()], :peacock) is none
  if is_crowded_out { :for_peacock } else { none }
}

spec fn is_on(figures: [Figure], pattern: Pattern) -> Bool {
  any figure in figures { figure.pattern() == pattern }
}

spec fn peacock_fits(figures: [Figure]) -> Bool {
  has_layout(figures.map(figure => figure.plot()), [:peacock])
}

// The peacock fits together with each of its suppliers that isn't finished or queued.
spec fn all_fit(figures: [Figure]) -> Bool {
  missing = [Pattern.moth, :bramble, :oak].filter(supplier => not is_on(figures, supplier))
  has_layout(figures.map(figure => figure.plot()), [Pattern.peacock] + missing)
}
