// Moving a part to another circuit or rewiring it, with all that it feeds.
import ./any_change
import ./history
import ./house { Circuit, House, MovedRepair, Name, Part, Refusal, Spot, Work }
import ./ids
import ./logbook
import ./readiness
import ./repairs
import ./survey { PartFields }
import ./timing { When }
import ./wiring

// `from` and `to` are circuits' ids.
pub data Move { part_id: Int, from: Int, to: Int } where @from != @to

// Moves a part on the form, and corrects it. Its feeder is one of the new circuit's parts. Returns
// the name that it has there.
pub fn move_part(edit home: House, move: Move, fields: PartFields) -> Name {
  claim succeeds == is_all_there(old home, move, fields)
  claim if fails { identical(home, old home) }
  claim changes_only_wiring(home, old home, move)
  claim if succeeds { has_moved(home, old home, move, fields) }
  claim revives_no_reading(home, old home)
  claim any_change.reuses_no_id(old home, home)

  room = copy (home.room(fields.room) else fail Refusal.gone)
  from = home.circuits.find_where(it => it.id == move.from) else fail Refusal.gone
  to = home.circuits.find_where(it => it.id == move.to) else fail Refusal.gone
  at = home.circuits[from].position_of(move.part_id) else fail Refusal.gone
  source = survey.feeder_position(home.circuits[to], fields)

  var branch = wiring.detach(edit home.circuits[from].parts, at)
  home.circuits[from].moved_repairs += repairs_to(branch)
  branch[0].name = survey.wanted_name(room, fields)
  branch[0].kind = fields.kind
  branch[0].spot = Spot { room: room.id, height: fields.height }
  tell_apart(edit branch, home.circuits[to].parts, home.retired_id)
  wiring.attach(edit home.circuits[to].parts, branch, source)
  spec was = (old home).circuits[from].parts
  spec joined = home.circuits[to].parts
  spec start = wiring.place_under((old home).circuits[to].parts, source)
  proof wiring.same_shape_is_fed_alike(joined, start, was, at, branch.size)
  branch[0].name
}

// Corrects a part that has just been rewired to another feeder on its own circuit.
pub fn rewire_in_place(edit home: House, circuit_id: Int, id: Int, fields: PartFields, when: When) {
  proved require when.typed is none and when.flood?.date == home.flood_date
  claim any_change.reuses_no_id(old home, home)

  // The circuit isn't ready on the strength of tests from before its wiring was changed.
  claim if succeeds {
    home.circuit(circuit_id) is some(circuit) and not readiness.is_ready(home, circuit)
  }

  survey.change_part(edit home, circuit_id, id, fields)
  logbook.record_work(edit home, circuit_id, id, :rewired, when)
}

// Moves a part whose wiring has just been changed. The rewiring is recorded before the part leaves,
// which makes it a repair to both circuits.
pub fn rewire_part(edit home: House, move: Move, fields: PartFields, when: When) -> Name {
  proved require when.typed is none and when.flood?.date == home.flood_date
  claim succeeds
    == (is_all_there(old home, move, fields) and not timing.is_impossible(old home, when))
  claim if fails { identical(home, old home) }
  claim changes_only_wiring(home, old home, move)
  claim revives_no_reading(home, old home)
  claim any_change.reuses_no_id(old home, home)

  // It's the same move, after one more entry for that part.
  claim if succeeds {
    now = timing.just_now(old home, when.clock)
    any rewired: House {
      history.lacks_entry(old home, rewired, move.from, :work(move.part_id, Work {
        action: :rewired,
        at: now,
      })) and has_moved(home, rewired, move, fields)
    }
  }

  // Neither circuit is ready on the strength of tests from before its wiring was changed.
  claim if succeeds {
    every id in [move.from, move.to] {
      home.circuit(id) is some(circuit) and not readiness.is_ready(home, circuit)
    }
  }

  var changed = copy home
  logbook.record_work(edit changed, move.from, move.part_id, :rewired, when)
  spec rewired = changed
  name = move_part(edit changed, move, fields)
  proof rewiring_outdates_both(
    home,
    rewired,
    changed,
    move,
    fields,
    timing.just_now(home, when.clock),
  )
  home = changed
  name
}

proof fn rewiring_outdates_both(
  before: House,
  rewired: House,
  home: House,
  move: Move,
  fields: PartFields,
  now: Moment,
) {
  require timing.is_all_by(before, now)
  require rewired.circuit(move.from) is some(circuit)
    and circuit.position_of(move.part_id) is some(at)
    and circuit.parts[at].work.has(Work { action: :rewired, at: now })
  require history.lacks_entry(before, rewired, move.from, :work(move.part_id, Work {
    action: :rewired,
    at: now,
  }))

  require changes_only_wiring(home, rewired, move) and has_moved(home, rewired, move, fields)
  require revives_no_reading(home, rewired)
  claim every id in [move.from, move.to] {
    home.circuit(id) is some(circuit) and not readiness.may_be_restored(home, circuit)
  }

  from = rewired.circuits.find_where(it => it.id == move.from) else return
  prove not repairs.is_after_repairs(rewired, rewired.circuits[from], now)
}

fn repairs_to(branch: [Part]) -> List<MovedRepair> {
  claim every part in branch {
    every work in part.work {
      work.action == :checked or result.has(MovedRepair { part_name: part.name, at: work.at })
    }
  }

  var found = List<MovedRepair>()
  for part in branch {
    for work in part.work {
      if work.action.is_repair {
        found.push(MovedRepair { part_name: part.name, at: work.at })
      }
    }
  }

  found
}

// Gives a branch ids and names that the others don't have. The first part's name may have just been
// typed, so it gives way to those that it feeds too.
fn tell_apart(edit branch: List<Part>, others: [Part], retired_id: Int) {
  claim branch.size == old branch.size
  claim every at, part in branch {
    part == Part { ..(old branch)[at], id: part.id, name: part.name }
  }

  claim every part in branch { part.id > retired_id }
  claim every at, part in branch {
    (every other in others { other.id != part.id and other.name != part.name })
      and (every earlier in 0..at { branch[earlier].id != part.id })
  }

  first_id = ids.unused(others.map(part => part.id), retired_id)
  var taken = (others + branch[1..]).map(part => part.name)
  for offset, edit part in branch {
    part.id = first_id + offset
    if offset == 0 or others.any(other => other.name == part.name) {
      part.name = survey.free_name(part.name, taken)
      taken.push(part.name)
    }
  }
}

spec fn is_all_there(home: House, move: Move, fields: PartFields) -> Bool {
  home.room(fields.room) is not none
    and home.circuit(move.from) is some(from)
    and from.position_of(move.part_id) is not none
    and home.circuit(move.to) is some(to)
    and (fields.feeder is not some(id) or to.position_of(id) is not none)
}

// Whether readings and switchings have stayed with their circuits, and no third one has changed.
spec fn changes_only_wiring(home: House, before: House, move: Move) -> Bool {
  identical(home, House { ..before, circuits: home.circuits })
    and home.circuits.size == before.circuits.size
    and (every at, was in before.circuits {
      circuit = home.circuits[at]
      identical(circuit, Circuit {
        ..was,
        parts: circuit.parts,
        moved_repairs: circuit.moved_repairs,
      }) and (was.id == move.from or was.id == move.to or identical(circuit, was))
    })
}

// Whether the old circuit has lost the part and all that it feeds, and the new one has gained just
// those, once each and with their work. Only that part has another feeder, kind or place.
spec fn has_moved(home: House, before: House, move: Move, fields: PartFields) -> Bool {
  from = before.circuits.find_where(it => it.id == move.from) else return false
  to = before.circuits.find_where(it => it.id == move.to) else return false
  at = before.circuits[from].position_of(move.part_id) else return false
  (was, left) = (before.circuits[from].parts, home.circuits[from].parts)
  (hosts, joined) = (before.circuits[to].parts, home.circuits[to].parts)
  source = if fields.feeder is some(id) { before.circuits[to].position_of(id) } else { none }
  (start, size) = (wiring.place_under(hosts, source), was.size - left.size)

  size > 0
    and (every other in 0..was.size {
      wiring.supplies(was, at, other) == (at <= other < at + size)
    })
    and wiring.lacks_run(left, was, at, at + size)
    and wiring.lacks_run(hosts, joined, start, start + size)
    and wiring.are_fed_alike(joined, start, was, at, size)
    and wiring.feeder(joined, start) == source
    and joined[start].kind == fields.kind
    and joined[start].spot == Spot { room: fields.room, height: fields.height }
    and (every offset in 0..size {
      (part, same) = (joined[start + offset], was[at + offset])
      part.work == same.work
        and (offset == 0 or (part.kind == same.kind and part.spot == same.spot))
    })
}

// Whether every time that was too early for a reading to count, on any circuit, still is.
spec fn revives_no_reading(home: House, before: House) -> Bool {
  every at, was in before.circuits {
    every time: Moment {
      repairs.is_after_repairs(before, was, time)
        or not repairs.is_after_repairs(home, home.circuits[at], time)
    }
  }
}
