// Which circuits are live, and recording that one was switched on or off.
import ./cover
import ./house { Circuit, House, Refusal, Switching }
import ./readiness
import ./timing

// This goes by the order of entry, so no clock can change it.
pub fn is_live(circuit: Circuit) -> Bool { circuit.switchings.last() is some(last) and last.is_on }

// What a circuit's breaker shows.
pub table Power | label: Str {
  off           | "Off"
  ready         | "Ready"
  requested     | "Requested"
  on            | "Live"
  must_go_off   | "Switch off now"
}

pub fn power(home: House, circuit: Circuit) -> Power {
  spec is_covered = cover.covers(home, circuit)
  claim (result == :must_go_off) == (is_live(circuit) and not is_covered)
  claim (result == :on) == (is_live(circuit) and is_covered)
  claim (result == :requested) == (not is_live(circuit) and is_covered)
  claim (result == :off) == (not is_live(circuit) and not readiness.may_be_restored(home, circuit))

  if cover.is_covered(home, circuit) {
    return if is_live(circuit) { :on } else { :requested }
  }

  if is_live(circuit) { return :must_go_off }
  if readiness.is_ready(home, circuit) { :ready } else { :off }
}

pub fn to_switch_off(home: House) -> List<Circuit> {
  claim result == home.circuits.filter(it => is_live(it) and not cover.covers(home, it))

  home.circuits.filter(it => is_live(it) and not cover.is_covered(home, it))
}

// Switches on all of these circuits, or none of them.
pub fn switch_on(edit home: House, ids: [Int], clock: Moment) {
  claim succeeds == every id in ids {
    (old home).circuit(id) is not none
      and (every circuit in old home.circuits {
        circuit.id != id or cover.covers(old home, circuit)
      })
  }

  claim if fails { identical(home, old home) }
  claim if succeeds { has_switched(home, old home, ids, true, clock) }

  // Power is never recorded as going into a circuit that isn't ready.
  claim every at, was in old home.circuits {
    is_live(was)
      or not is_live(home.circuits[at])
      or readiness.may_be_restored(home, home.circuits[at])
  }

  if not ids.all(id => home.circuit(id) is not none) { fail Refusal.gone }
  if home.circuits.any(it => ids.has(it.id) and not cover.is_covered(home, it)) {
    fail Refusal.not_covered
  }

  now = timing.just_now(home, clock)
  home.circuits = home.circuits.map(it => if ids.has(it.id) { switched(it, true, now) } else { it })
}

// Nothing is allowed to refuse this, not even a clock that's from before the flood.
pub fn switch_off(edit home: House, id: Int, clock: Moment) {
  claim succeeds and has_switched(home, old home, [id], false, clock)

  now = timing.just_now(home, clock)
  home.circuits = home.circuits.map(it => if it.id == id { switched(it, false, now) } else { it })
}

// A switching is never dated before the one that it follows, even if the clock has been put back.
fn switched(take circuit: Circuit, is_on: Bool, now: Moment) -> Circuit {
  if is_live(circuit) == is_on { return circuit }
  at = max(now, circuit.switchings.last()?.at else now)
  circuit.switchings.push(Switching { is_on, at })
  circuit
}

// Whether these circuits are now on, or off, each by at most one new switching, and that's all.
spec fn has_switched(home: House, before: House, ids: [Int], is_on: Bool, clock: Moment) -> Bool {
  identical(home, House { ..before, circuits: home.circuits })
    and home.circuits.size == before.circuits.size
    and (every at, was in before.circuits {
      circuit = home.circuits[at]
      if ids.has(was.id) and is_live(was) != is_on {
        circuit.switchings.last() is some(last)
          and last.is_on == is_on
          and last.at >= clock
          and circuit.switchings == was.switchings + [last]
          and identical(circuit, Circuit { ..was, switchings: circuit.switchings })
      } else {
        identical(circuit, was)
      }
    })
}
