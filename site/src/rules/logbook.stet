// Recording work and readings. Their times decide which tests count, so where a reading might have
// come before a repair, it's taken to have.
import ./house { Action, House, Reading, Refusal, Work }
import ./readiness
import ./repairs

// Returns the time for something that has just been done. It's never before an earlier entry, even
// if the device's clock has been put back.
pub fn just_now(home: House, clock: Moment) -> Moment {
  claim result >= clock
  claim every circuit in home.circuits {
    every reading in circuit.readings { result >= reading.at }
  }

  var now = clock
  for circuit in home.circuits {
    for reading in circuit.readings { now = max(now, reading.at + 1ms) }
    if repairs.latest_repair(home, circuit) is some(at) { now = max(now, at + 1ms) }
  }

  now
}

// A typed time gives only the minute. A reading is dated at its start.
pub fn time_of_reading(home: House, clock: Moment, typed: Moment?) -> Moment {
  claim if succeeds and typed is some(minute) { result == minute and minute <= clock }

  minute = typed else return just_now(home, clock)
  if minute > clock { fail Refusal.in_the_future }
  minute
}

// Work is dated at the end of its minute, so that a reading from the same minute doesn't count.
pub fn time_of_work(home: House, clock: Moment, typed: Moment?) -> Moment {
  minute = typed else return just_now(home, clock)
  if minute > clock { fail Refusal.in_the_future }
  min(minute + 59_999ms, just_now(home, clock))
}

pub fn add_work(edit home: House, circuit_id: Int, part_id: Int, work: Work) {
  edit circuit = home.circuit(circuit_id) else fail Refusal.gone
  at = circuit.position_of(part_id) else fail Refusal.gone
  circuit.parts[at].work.push(work)
}

// Records work that was done at the typed time, or else just now.
pub fn record_work(
  edit home: House,
  circuit_id: Int,
  part_id: Int,
  action: Action,
  clock: Moment,
  typed: Moment? = none,
) {
  // Straight after a repair, a circuit is never ready, whatever the clock says.
  claim if succeeds and action.is_repair and typed is none {
    home.circuit(circuit_id) is some(circuit) and not readiness.is_ready(home, circuit)
  }

  work = Work { action, at: time_of_work(home, clock, typed) }
  add_work(edit home, circuit_id, part_id, work)
}

// Every new panel is kept, so that striking out one leaves the others to count.
pub fn record_new_panel(edit home: House, clock: Moment, typed: Moment?) {
  claim if succeeds and typed is none {
    every circuit in home.circuits { not readiness.is_ready(home, circuit) }
  }

  // Whatever order panels are entered in, a reading that had stopped counting never counts again.
  claim every circuit in home.circuits {
    every time: Moment {
      if repairs.is_after_repairs(home, circuit, time) {
        repairs.is_after_repairs(old home, circuit, time)
      }
    }
  }

  home.panel_replacements.push(time_of_work(home, clock, typed))
}

pub fn record_readings(edit home: House, circuit_id: Int, readings: [Reading]) {
  edit circuit = home.circuit(circuit_id) else fail Refusal.gone
  circuit.readings.extend(readings)
}
