// Adding, correcting and removing rooms, circuits and parts. Each form's fields are a record here.
import unicode
import ./any_change
import ./flood
import ./house { Breaker, Circuit, Floor, Height, House, Kind, Name, Part, Refusal, Room, Spot }
import ./ids
import ./repairs
import ./switching
import ./wiring

pub data RoomFields { name: Name, floor: Floor, water: Height? }
pub data CircuitFields { breaker: Breaker, name: Name, has_rcd: Bool, is_kept_off: Bool = false }

// `feeder` is a part's id, or none for the breaker. A blank name is made up from the room and kind.
pub data PartFields { kind: Kind, room: Int, height: Height, feeder: Int?, name: Text }

// Changes the room with this id, or adds one if there's no id.
pub fn save_room(edit home: House, id: Int?, fields: RoomFields) {
  claim identical(home, House { ..old home, rooms: home.rooms })
  claim if succeeds and id is some(edited) { flood.water_in(home, edited) == fields.water }
  claim every room in old home.rooms {
    room.id == id or flood.water_in(home, room.id) == flood.water_in(old home, room.id)
  }

  name_key = unicode.name_key(fields.name)
  if home.rooms.any(it => it.id != id and unicode.name_key(it.name) == name_key) {
    fail Refusal.room_name_taken
  }

  room_id = id else ids.unused(home.rooms.map(it => it.id), home.retired_id)
  if id is none {
    home.rooms.push(Room { id: room_id, name: fields.name, floor: fields.floor })
  }

  edit room = home.room(room_id) else fail Refusal.gone
  (room.name, room.floor) = (fields.name, fields.floor)
  flood.set_water(edit home, room_id, fields.water)
}

pub fn remove_room(edit home: House, id: Int) {
  claim identical(home, House { ..old home, rooms: home.rooms })

  // No part loses its flood line, and nor does the panel.
  claim every circuit in home.circuits {
    every part in circuit.parts {
      flood.water_in(home, part.spot.room) == flood.water_in(old home, part.spot.room)
    }
  }

  claim if home.panel is some(spot) {
    flood.water_in(home, spot.room) == flood.water_in(old home, spot.room)
  }

  has_wiring = home.circuits.any(circuit => circuit.parts.any(part => part.spot.room == id))
  if has_wiring or home.panel?.room == id { fail Refusal.room_in_use }
  home.rooms.retain(room => room.id != id)
}

pub fn place_panel(edit home: House, spot: Spot) {
  claim identical(home, if fails { old home } else { House { ..old home, panel: spot } })

  if home.room(spot.room) is none { fail Refusal.gone }
  home.panel = spot
}

// Changes a circuit or adds one, and returns its id. Circuits stay in the order of their breakers.
pub fn save_circuit(edit home: House, id: Int?, fields: CircuitFields) -> Int {
  claim identical(home, House { ..old home, circuits: home.circuits })
  claim every was in old home.circuits {
    any circuit in home.circuits {
      circuit.id == was.id
        and circuit.parts == was.parts
        and circuit.readings == was.readings
        and circuit.switchings == was.switchings
        and circuit.moved_repairs == was.moved_repairs
    }
  }

  // No request knows a new circuit, even if it takes the place of one that was removed.
  claim if succeeds and id is none {
    every request in home.requests { request.line_for(result) is none }
  }

  CircuitFields { breaker, name, has_rcd, is_kept_off } = fields
  if home.circuits.any(it => it.id != id and it.breaker == breaker) { fail Refusal.breaker_taken }

  circuit_id = id else ids.unused_for_circuit(home)
  if id is none {
    home.circuits.push(Circuit { id: circuit_id, breaker, name })
  }

  edit circuit = home.circuit(circuit_id) else fail Refusal.gone
  circuit = Circuit { ..circuit, breaker, name, has_rcd, is_kept_off }
  home.circuits.sort_by(it => it.breaker)
  circuit_id
}

pub fn remove_circuit(edit home: House, id: Int) {
  claim identical(home, House { ..old home, circuits: home.circuits })
  claim fails
    == any circuit in old home.circuits { circuit.id == id and switching.is_live(circuit) }
  claim every circuit in old home.circuits {
    home.circuits.has(circuit) == (fails or circuit.id != id)
  }

  if home.circuits.any(it => it.id == id and switching.is_live(it)) { fail Refusal.circuit_is_live }
  home.circuits.retain(it => it.id != id)
}

// Returns the position of the part that was added last, which has the highest id.
pub fn last_added(circuit: Circuit) -> Int? {
  claim (result is none) == circuit.parts.is_empty()
  claim if result is some(at) {
    0 <= at < circuit.parts.size
      and (every part in circuit.parts { part.id <= circuit.parts[at].id })
  }

  circuit.position_of(try circuit.parts.map(part => part.id).max())
}

// Returns the id of the part that's offered as a new one's feeder, or none for the breaker.
pub fn usual_feeder(circuit: Circuit) -> Int? {
  // A part is cut off only by the electrician's own choice, since that hides it if it was flooded.
  claim if result is some(id) {
    circuit.position_of(id) is some(at) and repairs.is_connected(circuit, at)
  }

  // Otherwise a new part follows on from the last.
  claim if last_added(circuit) is some(at) and repairs.is_connected(circuit, at) {
    result == circuit.parts[at].id
  }

  at = try last_added(circuit)
  if repairs.cut_point(circuit, at) is not none { return none }
  circuit.parts[at].id
}

// Returns the new part's id.
pub fn add_part(edit home: House, circuit_id: Int, fields: PartFields) -> Int {
  claim keeps_the_record(home, old home) and keeps_every_part(home, old home)
  claim any_change.reuses_no_id(old home, home)

  room = copy (home.room(fields.room) else fail Refusal.gone)
  retired_id = home.retired_id
  edit circuit = home.circuit(circuit_id) else fail Refusal.gone
  id = ids.unused(circuit.parts.map(it => it.id), retired_id)
  part = Part {
    id,
    name: part_name(circuit, id, room, fields),
    kind: fields.kind,
    spot: Spot { room: room.id, height: fields.height },
  }

  wiring.attach(edit circuit.parts, [part], feeder_position(circuit, fields))
  id
}

pub fn change_part(edit home: House, circuit_id: Int, id: Int, fields: PartFields) {
  claim keeps_the_record(home, old home) and keeps_every_part(home, old home)
  claim any_change.reuses_no_id(old home, home)

  room = copy (home.room(fields.room) else fail Refusal.gone)
  edit circuit = home.circuit(circuit_id) else fail Refusal.gone
  at = circuit.position_of(id) else fail Refusal.gone
  source = feeder_position(circuit, fields)
  if source is some(from) and not wiring.can_feed(circuit.parts, from, at) {
    fail Refusal.feeds_itself
  }

  circuit.parts[at].name = part_name(circuit, id, room, fields)
  circuit.parts[at].kind = fields.kind
  circuit.parts[at].spot = Spot { room: room.id, height: fields.height }
  if source != wiring.feeder(circuit.parts, at) { wiring.move(edit circuit.parts, at, source) }
}

// A part that has been worked on stays, since losing its repairs would make old tests count again.
pub fn remove_part(edit home: House, circuit_id: Int, id: Int) {
  claim keeps_the_record(home, old home)
  claim any_change.reuses_no_id(old home, home)

  edit circuit = home.circuit(circuit_id) else fail Refusal.gone
  at = circuit.position_of(id) else fail Refusal.gone
  if not circuit.parts[at].work.is_empty() { fail Refusal.part_has_work }
  wiring.remove(edit circuit.parts, at)
}

// Whether an edit to the wiring has lost no reading or work, so that no old test counts again.
spec fn keeps_the_record(home: House, before: House) -> Bool {
  identical(home, House { ..before, circuits: home.circuits })
    and home.circuits.size == before.circuits.size
    and (every at, was in before.circuits {
      circuit = home.circuits[at]
      identical(circuit, Circuit { ..was, parts: circuit.parts })
        and wiring.has_work_of(circuit.parts, was.parts)
    })
}

spec fn keeps_every_part(home: House, before: House) -> Bool {
  home.circuits.size == before.circuits.size
    and (every at, was in before.circuits { wiring.has_all_of(home.circuits[at].parts, was.parts) })
}

pub fn feeder_position(circuit: Circuit, fields: PartFields) -> Int? {
  circuit.position_of(try fields.feeder) else fail Refusal.gone
}

// A name that's already on the circuit gets a number, so that the request can tell them apart.
fn part_name(circuit: Circuit, id: Int, room: Room, fields: PartFields) -> Name {
  others = circuit.parts.filter(part => part.id != id)
  free_name(wanted_name(room, fields), others.map(part => part.name))
}

pub fn wanted_name(room: Room, fields: PartFields) -> Name {
  usual = "{room.name.trim()} {fields.kind.label.lower_ascii()}"
  if fields.name.is_blank() { usual } else { "{fields.name.trim()}" }
}

pub fn free_name(wanted: Name, taken: [Name]) -> Name {
  var name = copy wanted, number = 1
  while taken.any(other => other == name) {
    number += 1
    name = "{wanted} {number}"
  }

  name
}
