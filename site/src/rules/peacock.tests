import ./helpers { cloth_a, finished, planned }
import ./patterns { starters }
import ./shop { missing_for }

test "the suppliers are just those that the peacock waits for, once the starters are finished" {
  missing = missing_for(starters.map(pattern => finished(pattern, 0, 0)), :pattern(:peacock))
  expect missing.sorted_by(pattern => pattern.name) == suppliers.sorted_by(pattern => pattern.name)
}

test "nothing is warned of once a peacock is queued, or for the peacock itself" {
  hen = Placement { motif: :pattern(:hen), left: 25, top: 43 }
  peacock = planned(:peacock, 63, 27)
  expect room_lost(cloth_a, hen) == :for_suppliers
  expect room_lost(cloth_a + [peacock], hen) is none
    and room_lost(cloth_a, peacock.placement) is none
}

test "a supplier is warned of if it takes the peacock's room, or another supplier's" {
  expect room_lost(cloth_a, Placement { motif: :pattern(:moth), left: 70, top: 40 }) == :for_peacock
  no_oak =
    cloth_a.map(figure => if figure.pattern() == :oak { finished(:hen, 12, 8) } else { figure })
  expect room_lost(no_oak, Placement { motif: :pattern(:oak), left: 25, top: 43 }) == :for_suppliers
}
