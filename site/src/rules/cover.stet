// Which circuits the latest request still covers, and whether it's out of date.
import ./house { Breaker, Circuit, House }
import ./issued { Line, Repair }
import ./readiness { Blocker }

// Why a circuit isn't covered. `not_ready` has the first thing that keeps it off.
pub type Lapse = not_requested | renumbered(from: Breaker) | repairs_changed | not_ready(Blocker)

pub fn lapses(home: House, circuit: Circuit) -> List<Lapse> {
  claim result.is_empty() == covers(home, circuit)

  latest = home.requests.last() else return [:not_requested]
  line = latest.line_for(circuit.id) else return [:not_requested]
  if line.listing == :kept_off { return [:not_requested] }

  var found = List<Lapse>()
  if line.breaker != circuit.breaker { found.push(:renumbered(line.breaker)) }
  if not are_same(line.repairs, repairs_of(home, circuit)) { found.push(:repairs_changed) }
  if readiness.blockers(home, circuit).first() is some(blocker) { found.push(:not_ready(blocker)) }
  found
}

pub fn is_covered(home: House, circuit: Circuit) -> Bool { lapses(home, circuit).is_empty() }

pub fn repairs_of(home: House, circuit: Circuit) -> List<Repair> {
  claim are_its_repairs(result, home, circuit)

  on_parts = circuit.parts.flat_map(part => {
    part.work.filter(work => work.action.is_repair).map(work => Repair.work(part.id, work))
  })

  on_parts + home.panel_replacements.map(at => Repair.new_panel(at))
}

// Their order doesn't matter, since correcting a feeder moves parts. A repair that's entered twice
// counts twice, since two in one typed minute look alike.
fn are_same(left: [Repair], right: [Repair]) -> Bool {
  claim result == every repair: Repair { left.count_of(repair) == right.count_of(repair) }

  (left + right).all(repair => left.count(it => it == repair) == right.count(it => it == repair))
}

// How a house differs from its latest request.
pub type Change = uncovered(Circuit) | gained(Circuit) | lost(Line)

// Returns all that makes the latest request out of date.
pub fn changes(home: House) -> List<Change> {
  claim every change: Change { result.has(change) == has_happened(home, change) }

  latest = home.requests.last() else return []
  var found = List<Change>()
  for circuit in home.circuits {
    match latest.line_for(circuit.id) {
      none => found.push(:gained(circuit))
      some(line) => if line.listing != :kept_off and not is_covered(home, circuit) {
        found.push(:uncovered(circuit))
      }
    }
  }

  for line in latest.lines {
    if home.circuit(line.circuit_id) is none { found.push(:lost(line)) }
  }

  found
}

pub fn is_out_of_date(home: House) -> Bool {
  claim result == any change: Change { has_happened(home, change) }

  not changes(home).is_empty()
}

pub spec fn covers(home: House, circuit: Circuit) -> Bool {
  home.requests.last() is some(latest)
    and latest.line_for(circuit.id) is some(line)
    and line.listing is :asked | :already_on
    and line.breaker == circuit.breaker
    and are_its_repairs(line.repairs, home, circuit)
    and readiness.may_be_restored(home, circuit)
}

// Whether the list has each of a circuit's repairs as often as it was entered, and nothing else.
pub spec fn are_its_repairs(listed: [Repair], home: House, circuit: Circuit) -> Bool {
  every repair: Repair {
    listed.count_of(repair) == times_entered(home, circuit, repair)
  }
}

spec fn times_entered(home: House, circuit: Circuit, repair: Repair) -> Int {
  match repair {
    :new_panel(at) => home.panel_replacements.count_of(at)
    :work(part_id, work) => circuit.parts.sum(part => {
      if part.id == part_id and work.action != :checked { part.work.count_of(work) } else { 0 }
    })
  }
}

spec fn has_happened(home: House, change: Change) -> Bool {
  latest = home.requests.last() else return false
  match change {
    :uncovered(circuit) => home.circuits.has(circuit)
      and latest.line_for(circuit.id)?.listing is some(:asked | :already_on)
      and not covers(home, circuit)
    :gained(circuit) =>
      home.circuits.has(circuit) and (every line in latest.lines { line.circuit_id != circuit.id })
    :lost(line) =>
      latest.lines.has(line) and (every circuit in home.circuits { circuit.id != line.circuit_id })
  }
}
