import ./fixtures { requested_cottage }
import ./survey { CircuitFields }

test "a circuit that's removed and added again is a new one, and the others are still covered" {
  var home = requested_cottage()
  lost = Change.lost(home.requests[0].lines[1])
  survey.remove_circuit(edit home, 2)
  expect changes(home) == [lost]
  _ = survey.save_circuit(edit home, none, CircuitFields {
    breaker: 2,
    name: "Outlets",
    has_rcd: false,
  })

  expect changes(home) == [:gained(home.circuits[1]), lost] and is_covered(home, home.circuits[0])
}

test "an address is compared as it is for copies, and other corrections don't outdate a request" {
  var home = requested_cottage()
  home.address = " 1 FERRY LANE (from a backup 2)"
  (home.rooms[0].name, home.rooms[0].water, home.limits.insulation) = ("Galley", 41, 2.0)
  (home.circuits[1].name, home.flood_date) = ("Lamps", none)
  expect changes(home) == []
  (home.address, home.crew.license, home.circuits[1].breaker) = ("1 Ferry Lane (flat 2)", "e-1", 9)
  expect changes(home)
    == [:corrected(:address), :corrected(:license), :renumbered(home.circuits[1], 2)]
  expect is_covered(home, home.circuits[0])
}
