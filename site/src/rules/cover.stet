// Which circuits the latest request still covers.
import ./history
import ./house { Breaker, Circuit, House, MovedRepair, Part, Work }
import ./issued { Repair }
import ./readiness { Blocker }

// Why a circuit isn't covered. `not_ready` has the first thing that keeps it off.
pub type Lapse = not_requested | renumbered(from: Breaker) | repairs_changed | not_ready(Blocker)

pub fn lapses(home: House, circuit: Circuit) -> List<Lapse> {
  claim result.is_empty() == covers(home, circuit)

  latest = home.requests.last() else return [:not_requested]
  line = latest.line_for(circuit.id) else return [:not_requested]
  if line.listing == :kept_off { return [:not_requested] }

  var found = List<Lapse>()
  if line.breaker != circuit.breaker { found.push(:renumbered(line.breaker)) }
  if not are_same(line.repairs, repairs_of(home, circuit)) { found.push(:repairs_changed) }
  if readiness.blockers(home, circuit).first() is some(blocker) { found.push(:not_ready(blocker)) }
  found
}

pub fn is_covered(home: House, circuit: Circuit) -> Bool { lapses(home, circuit).is_empty() }

pub fn repairs_of(home: House, circuit: Circuit) -> List<Repair> {
  claim are_its_repairs(result, home, circuit)

  var found = home.panel_replacements.map(at => Repair.new_panel(at))
  for moved in circuit.moved_repairs { found.push(:moved(moved)) }
  for part in circuit.parts { found += repairs_to(part) }

  found
}

fn repairs_to(part: Part) -> List<Repair> {
  claim every repair: Repair { result.count_of(repair) == times_on(part, repair) }

  var found = List<Repair>()
  for work in part.work {
    if work.action.is_repair { found.push(:work(part.id, work)) }
  }

  found
}

// Their order doesn't matter, since correcting a feeder moves parts. A repair that's entered twice
// counts twice, since two in one typed minute look alike.
fn are_same(left: [Repair], right: [Repair]) -> Bool {
  claim result == every repair: Repair { left.count_of(repair) == right.count_of(repair) }

  (left + right).all(repair => left.count(it => it == repair) == right.count(it => it == repair))
}

// Cover doesn't outlast entering a new panel or striking one out, whatever its date.
pub proof fn a_new_panel_ends_the_cover(less: House, more: House, at: Moment, circuit: Circuit) {
  require history.lacks_entry(less, more, circuit.id, :new_panel(at))
  claim not (covers(less, circuit) and covers(more, circuit))

  prove times_entered(less.panel_replacements, circuit, :new_panel(at))
    < times_entered(more.panel_replacements, circuit, :new_panel(at))
}

// The same goes for a repair to one of the circuit's parts.
pub proof fn a_repair_ends_the_cover(less: House, more: House, at: Int, part_id: Int, work: Work) {
  require 0 <= at < more.circuits.size and work.action != :checked
  require history.lacks_entry(less, more, more.circuits[at].id, :work(part_id, work))
  require every other in 0..more.circuits.size {
    other == at or more.circuits[other].id != more.circuits[at].id
  }

  claim not (covers(less, less.circuits[at]) and covers(more, more.circuits[at]))

  (fewer, parts) = (less.circuits[at].parts, more.circuits[at].parts)
  repair = Repair.work(part_id, work)
  proof fewer_in_all(fewer, parts, repair)
}

// And for a repair to a part that has moved away.
pub proof fn a_moved_repair_ends_the_cover(less: House, more: House, at: Int, moved: MovedRepair) {
  require 0 <= at < more.circuits.size
  require history.lacks_entry(less, more, more.circuits[at].id, :moved(moved))
  require every other in 0..more.circuits.size {
    other == at or more.circuits[other].id != more.circuits[at].id
  }

  claim not (covers(less, less.circuits[at]) and covers(more, more.circuits[at]))

  prove times_entered(less.panel_replacements, less.circuits[at], :moved(moved))
    < times_entered(more.panel_replacements, more.circuits[at], :moved(moved))
}

proof fn fewer_in_all(less: [Part], more: [Part], repair: Repair) {
  require less.size == more.size
  require every at in 0..more.size { times_on(less[at], repair) <= times_on(more[at], repair) }
  claim less.sum(it => times_on(it, repair)) <= more.sum(it => times_on(it, repair))
  claim if (any at in 0..more.size { times_on(less[at], repair) < times_on(more[at], repair) }) {
    less.sum(it => times_on(it, repair)) < more.sum(it => times_on(it, repair))
  }

  if more.size > 0 {
    fewer_in_all(less[..less.size - 1], more[..more.size - 1], repair)
  }
}

pub spec fn covers(home: House, circuit: Circuit) -> Bool {
  home.requests.last() is some(latest)
    and latest.line_for(circuit.id) is some(line)
    and line.listing is :asked | :already_on
    and line.breaker == circuit.breaker
    and are_its_repairs(line.repairs, home, circuit)
    and readiness.may_be_restored(home, circuit)
}

// Whether the list has each of a circuit's repairs as often as it was entered, and nothing else.
pub spec fn are_its_repairs(listed: [Repair], home: House, circuit: Circuit) -> Bool {
  every repair: Repair {
    listed.count_of(repair) == times_entered(home.panel_replacements, circuit, repair)
  }
}

spec fn times_entered(panels: [Moment], circuit: Circuit, repair: Repair) -> Int {
  match repair {
    :new_panel(at) => panels.count_of(at)
    :moved(moved) => circuit.moved_repairs.count_of(moved)
    :work(_, _) => circuit.parts.sum(part => times_on(part, repair))
  }
}

spec fn times_on(part: Part, repair: Repair) -> Int {
  :work(part_id, work) = repair else return 0
  if part.id == part_id and work.action != :checked { part.work.count_of(work) } else { 0 }
}
