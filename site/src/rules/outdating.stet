// Whether the latest request is out of date, and why.
import ./addresses
import ./cover { covers, is_covered }
import ./house { Breaker, Circuit, House }
import ./issued { Line }
import ./sheet { Particular, Sheet }

// How a house differs from its latest request. `renumbered` is for a circuit that it keeps off,
// since any other is then uncovered.
pub type Change =
  | corrected(Particular)
  | uncovered(Circuit)
  | gained(Circuit)
  | lost(Line)
  | renumbered(circuit: Circuit, from: Breaker)

// Returns all that makes the latest request out of date.
pub fn changes(home: House) -> List<Change> {
  claim every change: Change { result.has(change) == has_happened(home, change) }

  corrections(home) + circuit_changes(home)
}

fn corrections(home: House) -> List<Change> {
  claim every change: Change {
    result.has(change) == (change is :corrected(_) and has_happened(home, change))
  }

  latest = home.requests.last() else return []
  corrected = Particular.all.filter(it => not is_as_printed(home, latest.sheet, it))
  corrected.map(it => Change.corrected(it))
}

fn is_as_printed(home: House, sheet: Sheet, particular: Particular) -> Bool {
  claim result == not differs(home, sheet, particular)

  (said, now) = (sheet.says(particular), particular.of(home))
  if particular == :address { addresses.are_same(said, now) } else { said == now }
}

fn circuit_changes(home: House) -> List<Change> {
  claim every change: Change {
    result.has(change) == (change is not :corrected(_) and has_happened(home, change))
  }

  latest = home.requests.last() else return []
  uncovered = home.circuits.filter(circuit => {
    latest.line_for(circuit.id) is some(line)
      and line.listing != :kept_off
      and not is_covered(home, circuit)
  })

  gained = home.circuits.filter(circuit => latest.line_for(circuit.id) is none)
  lost = latest.lines.filter(line => home.circuit(line.circuit_id) is none)
  renumbered = home.circuits.filter_map(circuit => {
    line = try latest.line_for(circuit.id)
    if line.listing != :kept_off or line.breaker == circuit.breaker { return none }
    some(Change.renumbered(circuit, line.breaker))
  })

  uncovered.map(it => Change.uncovered(it))
    + gained.map(it => Change.gained(it))
    + lost.map(it => Change.lost(it))
    + renumbered
}

pub fn is_out_of_date(home: House) -> Bool {
  claim result == any change: Change { has_happened(home, change) }

  // No request passes for current while it would send the inspector to the wrong house, person or
  // breaker.
  claim if not result and home.requests.last() is some(latest) {
    addresses.are_same(printed(latest.sheet, "Address"), home.address)
      and printed(latest.sheet, "Meter") == home.meter
      and printed(latest.sheet, "Electrician") == home.crew.electrician
      and printed(latest.sheet, "License") == home.crew.license
      and printed(latest.sheet, "Inspector") == home.crew.inspector
      and (every circuit in home.circuits {
        latest.line_for(circuit.id)?.breaker == circuit.breaker
      })
  }

  found = changes(home)
  prove every particular: Particular {
    not found.is_empty() or not has_happened(home, :corrected(particular))
  }

  prove every circuit in home.circuits {
    latest_line = home.requests.last()?.line_for(circuit.id)
    not found.is_empty()
      or not (has_happened(home, :uncovered(circuit))
        or (latest_line is some(line) and has_happened(home, :renumbered(circuit, line.breaker)))
        or has_happened(home, :gained(circuit)))
  }

  not found.is_empty()
}

spec fn has_happened(home: House, change: Change) -> Bool {
  latest = home.requests.last() else return false
  match change {
    :corrected(particular) => differs(home, latest.sheet, particular)
    :renumbered(circuit, was) => home.circuits.has(circuit)
      and latest.line_for(circuit.id) is some(line)
      and line.listing == :kept_off
      and line.breaker == was
      and line.breaker != circuit.breaker
    :uncovered(circuit) => home.circuits.has(circuit)
      and latest.line_for(circuit.id)?.listing is some(:asked | :already_on)
      and not covers(home, circuit)
    :gained(circuit) =>
      home.circuits.has(circuit) and (every line in latest.lines { line.circuit_id != circuit.id })
    :lost(line) =>
      latest.lines.has(line) and (every circuit in home.circuits { circuit.id != line.circuit_id })
  }
}

spec fn differs(home: House, sheet: Sheet, particular: Particular) -> Bool {
  match particular {
    :address => not addresses.are_same(printed(sheet, "Address"), home.address)
    :meter => printed(sheet, "Meter") != home.meter
    :electrician => printed(sheet, "Electrician") != home.crew.electrician
    :license => printed(sheet, "License") != home.crew.license
    :inspector => printed(sheet, "Inspector") != home.crew.inspector
  }
}

spec fn printed(sheet: Sheet, label: Str) -> Str {
  fact = sheet.particulars.first_where(it => it.label == label) else return ""
  fact.text
}
