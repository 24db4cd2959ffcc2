// Whether a circuit can have its power back, and if not, what's in the way.
import ./flood
import ./house { Circuit, House, Test }
import ./readings { Outcome }
import ./repairs { Standing }

pub type Blocker =
  | held_back
  | panel(Standing)
  | no_parts
  | part(at: Int, standing: Standing)
  | test(test: Test, outcome: Outcome)

pub fn panel_standing(home: House) -> Standing {
  claim result.is_settled == is_panel_safe(home)

  spot = home.panel else return :unmeasured
  if flood.water_in(home, spot.room) is none { return :unmeasured }
  if not home.panel_replacements.is_empty() { return :replaced }
  if flood.is_submerged(home, spot) { :submerged } else { :dry }
}

// Returns all that keeps a circuit off, in the order that it would be dealt with.
pub fn blockers(home: House, circuit: Circuit) -> List<Blocker> {
  claim result.is_empty() == may_be_restored(home, circuit)

  var found = List<Blocker>()
  if circuit.is_kept_off { found.push(:held_back) }
  if not panel_standing(home).is_settled { found.push(:panel(panel_standing(home))) }
  if circuit.parts.is_empty() { found.push(:no_parts) }
  found + part_blockers(home, circuit) + test_blockers(home, circuit)
}

pub fn is_ready(home: House, circuit: Circuit) -> Bool { blockers(home, circuit).is_empty() }

fn part_blockers(home: House, circuit: Circuit) -> List<Blocker> {
  claim result.is_empty()
    == every at in 0..circuit.parts.size { repairs.is_safe(home, circuit, at) }

  var found = List<Blocker>()
  for at in 0..circuit.parts.size {
    standing = repairs.standing(home, circuit, at)
    if not standing.is_settled { found.push(:part(at, standing)) }
  }

  found
}

fn test_blockers(home: House, circuit: Circuit) -> List<Blocker> {
  claim result.is_empty() == has_passed_tests(home, circuit)

  var found = List<Blocker>()
  for test in Test.all {
    outcome = readings.outcome(home, circuit, test)
    if readings.needs(circuit, test) and outcome is not :passed(_) {
      found.push(:test(test, outcome))
    }
  }

  found
}

spec fn is_panel_safe(home: House) -> Bool {
  home.panel is some(spot)
    and flood.water_in(home, spot.room) is not none
    and (not flood.was_under_water(home, spot) or home.panel_replacements.size > 0)
}

spec fn has_passed_tests(home: House, circuit: Circuit) -> Bool {
  has_trip = circuit.has_rcd or (any reading in circuit.readings { reading.test == :trip_time })
  readings.has_passed(home, circuit, :insulation)
    and readings.has_passed(home, circuit, :continuity)
    and (not has_trip or readings.has_passed(home, circuit, :trip_time))
}

pub spec fn may_be_restored(home: House, circuit: Circuit) -> Bool {
  not circuit.is_kept_off
    and is_panel_safe(home)
    and circuit.parts.size > 0
    and (every at in 0..circuit.parts.size { repairs.is_safe(home, circuit, at) })
    and has_passed_tests(home, circuit)
}
