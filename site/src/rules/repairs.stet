// What the recorded work has settled, and what's still to be done about each part.
import ./flood
import ./house { Action, Circuit, House, Part }
import ./wiring

pub table Standing | label: Str      | is_settled: Bool {
  submerged        | "Submerged"     | false
  unchecked        | "Needs a check" | false
  unmeasured       | "No flood line" | false
  replaced         | "Replaced"      | true
  checked          | "Checked dry"   | true
  disconnected     | "Disconnected"  | true
  dry              | "Dry"           | true
}

pub fn has_had(part: Part, action: Action) -> Bool { part.work.any(work => work.action == action) }

// Whether this part's own supply has been cut. If a new one might have come since, it hasn't.
pub fn is_disconnected(part: Part) -> Bool {
  claim result == was_left_disconnected(part)

  part.work.any(cut => {
    cut.action == :disconnected
      and not part.work.any(joined => joined.action.connects and joined.at >= cut.earliest())
  })
}

// Returns the position of the nearest disconnection that keeps power from this part.
pub fn cut_point(circuit: Circuit, at: Int) -> Int? {
  require 0 <= at < circuit.parts.size
  claim (result is none) == is_connected(circuit, at)

  for from in wiring.supply_path(circuit.parts, at) {
    if is_disconnected(circuit.parts[from]) { return from }
  }

  none
}

pub fn standing(home: House, circuit: Circuit, at: Int) -> Standing {
  require 0 <= at < circuit.parts.size
  claim result.is_settled == is_safe(home, circuit, at)

  part = circuit.parts[at]
  if cut_point(circuit, at) is not none { return :disconnected }
  if flood.water_in(home, part.spot.room) is none { return :unmeasured }
  if has_had(part, :replaced) { return :replaced }
  match flood.cause(home, circuit, at) {
    none => :dry
    some(:submerged) => :submerged
    some(_) => if has_had(part, :checked) { :checked } else { :unchecked }
  }
}

// Returns the time of a circuit's latest repair. A new panel is a repair to every circuit.
pub fn latest_repair(home: House, circuit: Circuit) -> Moment? {
  claim every at: Moment {
    (result is not some(time) or at > time) == is_after_repairs(home, circuit, at)
  }

  var latest = home.panel_replacements.max()
  if circuit.moved_repairs.max_by(it => it.at) is some(moved) {
    latest = max(latest else moved.at, moved.at)
  }

  for part in circuit.parts {
    for work in part.work {
      if work.action.is_repair { latest = max(latest else work.at, work.at) }
    }
  }

  latest
}

spec fn was_left_disconnected(part: Part) -> Bool {
  any cut in part.work {
    cut.action == :disconnected
      and (every work in part.work {
        if work.action is :reconnected | :rewired {
          work.at < cut.at and work.at < (cut.not_before else cut.at)
        }
      })
  }
}

pub spec fn is_connected(circuit: Circuit, at: Int) -> Bool {
  every from in 0..circuit.parts.size {
    if wiring.supplies(circuit.parts, from, at) { not was_left_disconnected(circuit.parts[from]) }
  }
}

// Only a replacement resolves a part that was under water. One that stayed dry can be checked.
pub spec fn is_resolved(home: House, part: Part) -> Bool {
  any work in part.work {
    work.action == :replaced
      or (work.action == :checked and not flood.was_under_water(home, part.spot))
  }
}

// A connected part is safe only if its room was measured, and it's unaffected or resolved.
pub spec fn is_safe(home: House, circuit: Circuit, at: Int) -> Bool {
  part = circuit.parts[at]
  if is_connected(circuit, at) {
    flood.water_in(home, part.spot.room) is not none
      and (not flood.is_affected(home, circuit, at) or is_resolved(home, part))
  } else {
    true
  }
}

pub spec fn is_after_repairs(home: House, circuit: Circuit, time: Moment) -> Bool {
  (every replaced_at in home.panel_replacements { time > replaced_at })
    and (every moved in circuit.moved_repairs { time > moved.at })
    and (every part in circuit.parts {
      every work in part.work { work.action == :checked or time > work.at }
    })
}
