// What's on record for a circuit, and striking out an entry that was made by mistake.
import ./house { Circuit, House, MovedRepair, Part, Reading, Refusal, Switching, Work }
import ./repairs

pub type Entry =
  | work(part_id: Int, work: Work)
  | reading(Reading)
  | new_panel(Moment)
  | moved(MovedRepair)

pub fn Entry.time(self) -> Moment {
  match self {
    :work(_, work) => work.at
    :reading(reading) => reading.at
    :new_panel(at) => at
    :moved(moved) => moved.at
  }
}

// A typed time for work is listed as the latest that it can have been, and this is the earliest.
pub fn Entry.earliest(self) -> Moment {
  if self is :work(_, work) { work.earliest() } else { @time() }
}

// Returns what has happened to a circuit, newest first. A repair comes above the readings that it
// has outdated.
pub fn of(home: House, circuit: Circuit) -> List<Entry> {
  claim every part in circuit.parts {
    every work in part.work { result.has(:work(part.id, work)) }
  }

  claim every reading in circuit.readings { result.has(:reading(reading)) }
  claim every at in home.panel_replacements { result.has(:new_panel(at)) }
  claim every moved in circuit.moved_repairs { result.has(:moved(moved)) }
  claim every entry in result { is_entry_of(home, circuit, entry) }
  claim every later in 1..result.size { result[later - 1].time() >= result[later].time() }

  var entries = circuit.parts.flat_map(part => part.work.map(work => Entry.work(part.id, work)))
  for at in home.panel_replacements { entries.push(:new_panel(at)) }
  for moved in circuit.moved_repairs { entries.push(:moved(moved)) }
  for reading in circuit.readings { entries.push(:reading(reading)) }
  entries.sorted_by(entry => -entry.time().micros())
}

// A switching is shown in the history, but isn't an Entry, so it can't be struck out.
pub type Event = entry(Entry) | switching(Switching)

pub fn Event.time(self) -> Moment {
  match self {
    :entry(entry) => entry.time()
    :switching(switched) => switched.at
  }
}

// Returns a circuit's entries and switchings together, newest first.
pub fn with_switchings(home: House, circuit: Circuit) -> List<Event> {
  claim every entry: Entry { result.has(:entry(entry)) == of(home, circuit).has(entry) }
  claim every switched: Switching {
    result.has(:switching(switched)) == circuit.switchings.has(switched)
  }

  claim every later in 1..result.size { result[later - 1].time() >= result[later].time() }

  events = of(home, circuit).map(entry => Event.entry(entry))
    + circuit.switchings.reversed().map(switched => Event.switching(switched))
  events.sorted_by(event => -event.time().micros())
}

// Takes out an entry that was made by mistake.
pub fn strike_out(edit home: House, circuit_id: Int, entry: Entry) {
  claim succeeds == is_on_record(old home, circuit_id, entry)
  claim if fails { identical(home, old home) }

  // The house is left as it would be had that one entry never been made.
  claim if succeeds { lacks_entry(home, old home, circuit_id, entry) }

  // So every other repair, on every circuit, still outdates the readings from before it.
  claim every position, was in old home.circuits {
    every part in was.parts {
      every work in part.work {
        if work.action != :checked and (was.id != circuit_id or entry != :work(part.id, work)) {
          not repairs.is_after_repairs(home, home.circuits[position], work.at)
        }
      }
    }
  }

  claim every position, was in old home.circuits {
    every moved in was.moved_repairs {
      (was.id == circuit_id and entry == :moved(moved))
        or not repairs.is_after_repairs(home, home.circuits[position], moved.at)
    }
  }

  claim every at in old home.panel_replacements {
    entry == :new_panel(at)
      or (every circuit in home.circuits { not repairs.is_after_repairs(home, circuit, at) })
  }

  edit circuit = home.circuit(circuit_id) else fail Refusal.gone
  match entry {
    :work(part_id, work) => {
      edit part = circuit.parts[circuit.position_of(part_id) else fail Refusal.gone]
      _ = part.work.remove(part.work.find(work) else fail Refusal.gone)
    }
    :reading(reading) =>
      _ = circuit.readings.remove(circuit.readings.find(reading) else fail Refusal.gone)
    :new_panel(at) =>
      _ = home.panel_replacements.remove(home.panel_replacements.find(at) else fail Refusal.gone)
    :moved(moved) =>
      _ = circuit.moved_repairs.remove(circuit.moved_repairs.find(moved) else fail Refusal.gone)
  }
}

spec fn is_entry_of(home: House, circuit: Circuit, entry: Entry) -> Bool {
  match entry {
    :work(part_id, work) => any part in circuit.parts { part.id == part_id and part.work.has(work) }
    :reading(reading) => circuit.readings.has(reading)
    :new_panel(at) => home.panel_replacements.has(at)
    :moved(moved) => circuit.moved_repairs.has(moved)
  }
}

spec fn is_on_record(home: House, circuit_id: Int, entry: Entry) -> Bool {
  circuit = home.circuit(circuit_id) else return false
  match entry {
    :work(part_id, work) =>
      circuit.position_of(part_id) is some(at) and circuit.parts[at].work.has(work)
    :reading(reading) => circuit.readings.has(reading)
    :new_panel(at) => home.panel_replacements.has(at)
    :moved(moved) => circuit.moved_repairs.has(moved)
  }
}

// Whether two houses are the same in every way, except that `less` is without this entry.
pub spec fn lacks_entry(less: House, more: House, circuit_id: Int, entry: Entry) -> Bool {
  if entry is :new_panel(at) {
    return identical(less, House { ..more, panel_replacements: less.panel_replacements })
      and lacks_one(less.panel_replacements, more.panel_replacements, at)
  }

  identical(less, House { ..more, circuits: less.circuits })
    and less.circuits.size == more.circuits.size
    and (any at, circuit in more.circuits {
      circuit.id == circuit_id
        and differ_only_at(less.circuits, more.circuits, at)
        and circuit_lacks(less.circuits[at], circuit, entry)
    })
}

spec fn circuit_lacks(less: Circuit, more: Circuit, entry: Entry) -> Bool {
  match entry {
    :work(part_id, work) => {
      identical(less, Circuit { ..more, parts: less.parts })
        and (any at, part in more.parts {
          part.id == part_id
            and differ_only_at(less.parts, more.parts, at)
            and identical(less.parts[at], Part { ..part, work: less.parts[at].work })
            and lacks_one(less.parts[at].work, part.work, work)
        })
    }
    :reading(reading) => {
      identical(less, Circuit { ..more, readings: less.readings })
        and lacks_one(less.readings, more.readings, reading)
    }
    :moved(moved) => {
      identical(less, Circuit { ..more, moved_repairs: less.moved_repairs })
        and lacks_one(less.moved_repairs, more.moved_repairs, moved)
    }
    :new_panel(_) => false
  }
}

spec fn differ_only_at<T: Equal>(left: [T], right: [T], at: Int) -> Bool {
  left.size == right.size
    and (every other in 0..left.size { other == at or left[other] == right[other] })
}

spec fn lacks_one<T: Equal + Copy>(less: [T], more: [T], item: T) -> Bool {
  any at in 0..more.size { more[at] == item and less == more[..at] + more[at + 1..] }
}
