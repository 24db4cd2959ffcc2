// What every change to a house has to keep to, whichever screen makes it. See app.stet.
import ./cover
import ./house { House }
import ./switching { is_live }

pub spec fn keeps_requests(before: House, after: House) -> Bool {
  before.requests.size <= after.requests.size
    and after.requests[..before.requests.size] == before.requests
}

pub spec fn switches_on_only_covered(before: House, after: House) -> Bool {
  every circuit in after.circuits {
    not is_live(circuit)
      or (any was in before.circuits {
        was.id == circuit.id and (is_live(was) or cover.covers(before, was))
      })
  }
}

pub spec fn keeps_live_circuits(before: House, after: House) -> Bool {
  every was in before.circuits {
    not is_live(was) or (any circuit in after.circuits { circuit.id == was.id })
  }
}

// Whether every room, circuit and part has kept the id that it had there, or has one that nothing
// has had before.
pub spec fn reuses_no_id(before: House, after: House) -> Bool {
  (every room in after.rooms {
    room.id > before.retired_id or (any was in before.rooms { was.id == room.id })
  })
    and (every circuit in after.circuits {
      (circuit.id > before.retired_id or (any was in before.circuits { was.id == circuit.id }))
        and (every part in circuit.parts {
          part.id > before.retired_id or has_part(before, circuit.id, part.id)
        })
    })
}

// Whether no id that's been lost, now or earlier, is above the house's `retired_id`.
pub spec fn retires_lost_ids(before: House, after: House) -> Bool {
  after.retired_id >= before.retired_id
    and (every was in before.rooms {
      was.id <= after.retired_id or (any room in after.rooms { room.id == was.id })
    })
    and (every was in before.circuits {
      (was.id <= after.retired_id or (any circuit in after.circuits { circuit.id == was.id }))
        and (every part in was.parts {
          part.id <= after.retired_id or has_part(after, was.id, part.id)
        })
    })
}

spec fn has_part(home: House, circuit_id: Int, part_id: Int) -> Bool {
  any circuit in home.circuits {
    circuit.id == circuit_id and (any part in circuit.parts { part.id == part_id })
  }
}
