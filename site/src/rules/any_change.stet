// What every change to a house has to keep to, whichever screen makes it. See app.stet.
import ./cover
import ./house { House }
import ./switching { is_live }

pub spec fn keeps_requests(before: House, after: House) -> Bool {
  before.requests.size <= after.requests.size
    and after.requests[..before.requests.size] == before.requests
}

pub spec fn switches_on_only_covered(before: House, after: House) -> Bool {
  every circuit in after.circuits {
    not is_live(circuit)
      or (any was in before.circuits {
        was.id == circuit.id and (is_live(was) or cover.covers(before, was))
      })
  }
}

pub spec fn keeps_live_circuits(before: House, after: House) -> Bool {
  every was in before.circuits {
    not is_live(was) or (any circuit in after.circuits { circuit.id == was.id })
  }
}
