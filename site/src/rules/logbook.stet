// Recording work and readings. Their times decide what counts, so where two entries might have come
// in either order, they're taken in the one that keeps the power off.
import ./history
import ./house { Action, Amount, Circuit, House, Part, Reading, Refusal, Test, Work }
import ./readiness
import ./readings
import ./repairs
import ./timing { Day, Span, When, is_all_since, is_dated, is_impossible, is_surely_later }

pub fn record_work(edit home: House, circuit_id: Int, part_id: Int, action: Action, when: When) {
  proved require when.flood?.date == home.flood_date
  claim adds_nothing_before(when.flood, home, old home)
  claim if succeeds {
    part_in(old home, circuit_id, part_id) is not none and not is_impossible(old home, when)
  }

  // The only other refusal is of a supply that was surely cut afterward.
  claim if fails
      and part_in(old home, circuit_id, part_id) is some(was)
      and not is_impossible(old home, when) {
    action.connects and was_cut_off_since(was, when)
  }

  claim if fails { identical(home, old home) }
  claim if succeeds {
    part_in(home, circuit_id, part_id)?.work.last() is some(work)
      and work.action == action
      and is_dated(Span { earliest: work.earliest(), latest: work.at }, old home, when)
      and history.lacks_entry(old home, home, circuit_id, :work(part_id, work))
  }

  // Straight after a repair, a circuit is never ready, whatever the clock says.
  claim if succeeds and action.is_repair and when.typed is none {
    home.circuit(circuit_id) is some(circuit) and not readiness.is_ready(home, circuit)
  }

  claim if succeeds and action != :checked and home.circuit(circuit_id) is some(circuit) {
    counts_only_later_readings(home, circuit, when)
  }

  // Once the form has accepted that a part was given a supply, it doesn't treat it as disconnected.
  claim if succeeds
      and action is :reconnected | :rewired
      and part_in(home, circuit_id, part_id) is some(part) {
    not repairs.is_disconnected(part)
  }

  // A typed disconnection cuts a part off just if it was last connected before that minute began.
  claim if succeeds
      and action == :disconnected
      and when.typed is some(meant)
      and part_in(old home, circuit_id, part_id) is some(was)
      and part_in(home, circuit_id, part_id) is some(part) {
    repairs.is_disconnected(part)
      == (repairs.is_disconnected(was)
        or (every work in was.work { not work.action.connects or work.at < meant.earliest }))
  }

  span = timing.span_of(home, when)
  work = Work { action, at: span.latest, not_before: when.typed?.earliest }
  add_work_to(edit home, circuit_id, part_id, work)
}

// Records that a disconnected part was replaced, and that the new one was connected.
pub fn record_wired_in(edit home: House, circuit_id: Int, part_id: Int, when: When) {
  proved require when.flood?.date == home.flood_date
  claim adds_nothing_before(when.flood, home, old home)
  claim if succeeds { not is_impossible(old home, when) }
  claim if fails
      and part_in(old home, circuit_id, part_id) is some(was)
      and not is_impossible(old home, when) {
    was_cut_off_since(was, when)
  }

  // It records both entries at the one time, or neither.
  claim if fails { identical(home, old home) }
  claim if succeeds {
    part_in(old home, circuit_id, part_id) is some(was)
      and part_in(home, circuit_id, part_id) is some(part)
      and part.work.last() is some(work)
      and work.action == :replaced
      and part.work == was.work + [Work { ..work, action: :reconnected }, work]
      and is_dated(Span { earliest: work.earliest(), latest: work.at }, old home, when)
      and not repairs.is_disconnected(part)
  }

  claim if succeeds and part_in(home, circuit_id, part_id)?.work.last() is some(work) {
    any between: House {
      history.lacks_entry(old home, between, circuit_id, :work(part_id, Work {
        ..work,
        action: :reconnected,
      })) and history.lacks_entry(between, home, circuit_id, :work(part_id, work))
    }
  }

  claim if succeeds and home.circuit(circuit_id) is some(circuit) {
    counts_only_later_readings(home, circuit, when)
      and (when.typed is not none or not readiness.is_ready(home, circuit))
  }

  span = timing.span_of(home, when)
  reconnection = Work { action: :reconnected, at: span.latest, not_before: when.typed?.earliest }
  add_work_to(edit home, circuit_id, part_id, reconnection)
  spec between = home
  add_work_to(edit home, circuit_id, part_id, Work { ..reconnection, action: :replaced })
  prove history.lacks_entry(old home, between, circuit_id, :work(part_id, reconnection))
  prove history.lacks_entry(between, home, circuit_id, :work(part_id, Work {
    ..reconnection,
    action: :replaced,
  }))
}

fn add_work_to(edit home: House, circuit_id: Int, part_id: Int, work: Work) {
  edit circuit = home.circuit(circuit_id) else fail Refusal.gone
  at = circuit.position_of(part_id) else fail Refusal.gone
  add_work(edit circuit.parts[at], work)
}

// A reconnection that left its part cut off would seem to have counted, so it's refused.
fn add_work(edit part: Part, work: Work) {
  claim if work.action == :disconnected {
    repairs.is_disconnected(part)
      == (repairs.is_disconnected(old part)
        or (every other in old part.work {
          not other.action.connects or other.at < work.earliest()
        }))
  }

  worked_on = Part { ..part, work: part.work + [work] }
  if work.action.connects and repairs.is_disconnected(worked_on) { fail Refusal.cut_off_since }
  part = worked_on
}

// Every new panel is kept, so that striking out one leaves the others to count.
pub fn record_new_panel(edit home: House, when: When) {
  proved require when.flood?.date == home.flood_date
  claim adds_nothing_before(when.flood, home, old home)
  claim fails == is_impossible(old home, when)
  claim if fails { identical(home, old home) }
  claim if succeeds {
    home.panel_replacements.last() is some(at)
      and is_dated(Span { earliest: when.typed?.earliest else at, latest: at }, old home, when)
      and history.lacks_entry(old home, home, 0, :new_panel(at))
  }

  claim if succeeds and when.typed is none {
    every circuit in home.circuits { not readiness.is_ready(home, circuit) }
  }

  claim if succeeds {
    every circuit in home.circuits { counts_only_later_readings(home, circuit, when) }
  }

  // Whatever order panels are entered in, a reading that had stopped counting never counts again.
  claim every circuit in home.circuits {
    every time: Moment {
      if repairs.is_after_repairs(home, circuit, time) {
        repairs.is_after_repairs(old home, circuit, time)
      }
    }
  }

  home.panel_replacements.push(timing.span_of(home, when).latest)
}

// What the meter showed in one test.
pub data Measurement { test: Test, value: Amount }

// Records readings that were taken together.
pub fn record_readings(edit home: House, circuit_id: Int, measurements: [Measurement], when: When) {
  proved require when.flood?.date == home.flood_date
  claim adds_nothing_before(when.flood, home, old home)
  claim succeeds
    == ((old home).circuit(circuit_id) is not none and not is_impossible(old home, when))
  claim if fails { identical(home, old home) }
  claim if succeeds and (old home).circuit(circuit_id) is some(was) {
    home.circuit(circuit_id) is some(circuit)
      and identical(circuit, Circuit { ..was, readings: circuit.readings })
      and circuit.readings.size == was.readings.size + measurements.size
      and circuit.readings[..was.readings.size] == was.readings
      and (every at, measured in measurements {
        reading = circuit.readings[was.readings.size + at]
        reading.test == measured.test
          and reading.value == measured.value
          and is_dated(Span { earliest: reading.at, latest: reading.latest() }, old home, when)
      })
  }

  claim identical(home, House { ..old home, circuits: home.circuits })
  claim home.circuits.size == old home.circuits.size
  claim every at, was in old home.circuits {
    was.id == circuit_id or identical(home.circuits[at], was)
  }

  // A reading that misses its limit keeps the circuit off, unless that test surely passed
  // afterward.
  claim if succeeds
      and home.circuit(circuit_id) is some(circuit)
      and readiness.is_ready(home, circuit) {
    every measured in measurements {
      taken = Reading { test: measured.test, value: measured.value, at: when.clock }
      readings.meets_limit(home, taken)
        or (any later in circuit.readings {
          later.test == measured.test
            and readings.meets_limit(home, later)
            and is_surely_later(later.at, when)
        })
    }
  }

  span = timing.span_of(home, when)
  not_after = if when.typed is none { none } else { some(span.latest) }
  edit circuit = home.circuit(circuit_id) else fail Refusal.gone
  circuit.readings.append(measurements.map(it => Reading {
    test: it.test,
    value: it.value,
    at: span.earliest,
    not_after,
  }))
}

// Sets or clears the date of the flood.
pub fn set_flood_date(edit home: House, flood: Day?, clock: Moment) {
  claim succeeds
    == (flood is not some(day) or (day.began <= clock and is_all_since(old home, day.began)))
  claim identical(
    home,
    if fails { old home } else { House { ..old home, flood_date: flood?.date } },
  )

  if flood is some(day) {
    if day.began > clock { fail Refusal.in_the_future }
    refuse_entries_before(home, day.began)
  }

  home.flood_date = flood?.date
}

fn refuse_entries_before(home: House, start: Moment) {
  claim succeeds == is_all_since(home, start)

  if home.panel_replacements.min() is some(at) and at < start { fail Refusal.after_new_panel(at) }
  for circuit in home.circuits {
    if history.of(home, circuit).last_where(it => it.earliest() < start) is some(entry) {
      fail Refusal.after_entry(circuit, entry)
    }
  }
}

spec fn part_in(home: House, circuit_id: Int, part_id: Int) -> Part? {
  circuit = try home.circuit(circuit_id)
  circuit.parts[try circuit.position_of(part_id)]
}

// Whether a form that had nothing from before the flood still has nothing.
spec fn adds_nothing_before(flood: Day?, home: House, before: House) -> Bool {
  flood is not some(day) or not is_all_since(before, day.began) or is_all_since(home, day.began)
}

spec fn was_cut_off_since(part: Part, when: When) -> Bool {
  repairs.is_disconnected(part)
    and (any cut in part.work {
      cut.action == :disconnected and is_surely_later(cut.earliest(), when)
    })
}

// Whether the only readings that count are those that surely came after what has been entered.
spec fn counts_only_later_readings(home: House, circuit: Circuit, when: When) -> Bool {
  every reading in circuit.readings {
    readings.is_outdated(home, circuit, reading) or is_surely_later(reading.at, when)
  }
}
