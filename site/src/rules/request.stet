// Which circuits are ready, which get a label to keep them off, and so how much of the house a
// request is for. Which of the ready ones it asks for is in issuing.stet.
import ./flood
import ./house { Circuit, House, Test }
import ./readiness
import ./readings
import ./repairs

pub table Scope | label: Str {
  full          | "Full reconnection"
  partial       | "Partial reconnection"
  nothing       | "No circuit is ready"
}

// `ready` includes those that are already live.
pub data Verdicts { scope: Scope, ready: List<Circuit>, off: List<Circuit> }

pub fn of(home: House) -> Verdicts {
  claim result.ready == home.circuits.filter(it => readiness.may_be_restored(home, it))
  claim result.off == home.circuits.filter(it => not readiness.may_be_restored(home, it))
  claim (result.scope == :nothing) == result.ready.is_empty()
  claim (result.scope == :full) == (result.off.is_empty() and not home.circuits.is_empty())

  var ready = List<Circuit>(), off = List<Circuit>()
  for circuit in home.circuits {
    if readiness.is_ready(home, circuit) { ready.push(circuit) } else { off.push(circuit) }
  }

  scope: Scope = if ready.is_empty() { :nothing } else if off.is_empty() { :full } else { :partial }
  Verdicts { scope, ready, off }
}

// A circuit is never listed as ready while an affected part remains connected and unresolved.
pub proof fn affected_parts_are_dealt_with(home: House) {
  claim every circuit in of(home).ready {
    every at in flood.affected(home, circuit) {
      not repairs.is_connected(circuit, at) or repairs.is_resolved(home, circuit.parts[at])
    }
  }
}

// A circuit stays off if all its readings for a test were taken before one of its repairs.
pub proof fn old_readings_never_count(home: House, circuit: Circuit, test: Test) {
  require readings.needs(circuit, test)
  require any part in circuit.parts {
    any work in part.work {
      work.action.is_repair
        and (every reading in circuit.readings { reading.test != test or reading.at <= work.at })
    }
  }

  claim not readiness.is_ready(home, circuit)
}

// The same goes for readings from before a new panel.
pub proof fn a_new_panel_needs_new_readings(home: House, circuit: Circuit, test: Test) {
  require readings.needs(circuit, test)
  require any replaced_at in home.panel_replacements {
    every reading in circuit.readings { reading.test != test or reading.at <= replaced_at }
  }

  claim not readiness.is_ready(home, circuit)
}

// Finding that the water came higher never turns a circuit that was off into one that's ready.
pub proof fn more_water_readies_nothing(before: House, after: House, circuit: Circuit) {
  require identical(after, House { ..before, rooms: after.rooms })
  require every id: Int {
    match flood.water_in(before, id) {
      some(was) => flood.water_in(after, id) is some(now) and now >= was
      none => flood.water_in(after, id) is none
    }
  }

  claim if readiness.is_ready(after, circuit) { readiness.is_ready(before, circuit) }
}

// Nobody is asked to send power into a part that was under water and is still the same part.
pub proof fn no_wet_part_goes_live(home: House) {
  claim every circuit in of(home).ready {
    every at, part in circuit.parts {
      if flood.is_submerged(home, part.spot) and not repairs.has_had(part, :replaced) {
        repairs.cut_point(circuit, at) is not none
      }
    }
  }

  claim if flood.is_panel_submerged(home) and home.panel_replacements.is_empty() {
    of(home).scope == :nothing
  }
}
