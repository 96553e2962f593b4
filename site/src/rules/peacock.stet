// Keeping room on the cloth for the peacock, and for the figures that it needs.
import ./figure { Figure, Placement }
import ./layout { fit_together, has_layout, one_fits_alone }
import ./patterns { Pattern }
import ./shop { copies }

// Beyond the starters, these supply the peacock's colors.
const suppliers: List<Pattern> = [:moth, :bramble, :oak]

pub type RoomLost = for_peacock | for_suppliers

// What a placing would leave no room for, of what there's room for now.
pub fn room_lost(figures: [Figure], placement: Placement) -> RoomLost? {
  spec placed = figures + [Figure { placement, paid: 0 }]
  spec is_at_stake = not is_on(placed, :peacock)
  claim (result == :for_peacock)
    == (is_at_stake and peacock_fits(figures) and not peacock_fits(placed))
  claim (result == :for_suppliers)
    == (is_at_stake and all_fit(figures) and peacock_fits(placed) and not all_fit(placed))

  // The peacock is never lost with no warning, and no warning is a false alarm.
  claim if is_at_stake and all_fit(figures) and not all_fit(placed) { result is not none }
  claim if all_fit(placed) { result is none }

  after = figures + [Figure { placement, paid: 0 }]
  if copies(after, :peacock) > 0 { return none }
  match (room_on(figures), room_on(after)) {
    (:for_all | :for_peacock_alone, :no_room) => :for_peacock
    (:for_all, :for_peacock_alone) => :for_suppliers
    else => none
  }
}

type Room = for_all | for_peacock_alone | no_room

fn room_on(figures: [Figure]) -> Room {
  claim (result == :for_all) == all_fit(figures)
  claim (result == :no_room) == not peacock_fits(figures)

  taken = figures.map(figure => figure.plot())
  missing = suppliers.filter(supplier => copies(figures, supplier) == 0)
  proof one_fits_alone(taken, [Pattern.peacock] + missing, :peacock)
  if not fit_together(taken, [:peacock]) { return :no_room }
  if fit_together(taken, [Pattern.peacock] + missing) { :for_all } else { :for_peacock_alone }
}

spec fn is_on(figures: [Figure], pattern: Pattern) -> Bool {
  any figure in figures { figure.pattern() == pattern }
}

spec fn peacock_fits(figures: [Figure]) -> Bool {
  has_layout(figures.map(figure => figure.plot()), [:peacock])
}

// The peacock fits together with each of its suppliers that isn't finished or queued.
spec fn all_fit(figures: [Figure]) -> Bool {
  missing = [Pattern.moth, :bramble, :oak].filter(supplier => not is_on(figures, supplier))
  has_layout(figures.map(figure => figure.plot()), [Pattern.peacock] + missing)
}
