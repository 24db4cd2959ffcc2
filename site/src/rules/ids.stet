// The ids of rooms, circuits and parts. One that has gone is never given to another, so that a form
// that was left open on it can't reach whatever came next.
import ./any_change
import ./house { Circuit, House }

// Returns the first of the ids that are free for something that's to join those that are `taken`.
pub fn unused(taken: [Int], retired_id: Int) -> Int { max(taken.max() else 0, retired_id) + 1 }

// An older house may have lost a circuit without retiring its id. That isn't used again if a
// request has it, or the new one would get its cover.
pub fn unused_for_circuit(home: House) -> Int {
  listed = home.requests.flat_map(request => request.lines.map(line => line.circuit_id))
  unused(home.circuits.map(it => it.id) + listed, home.retired_id)
}

// Returns the house to save after a change, which remembers the ids that it has lost.
pub fn retire_lost(before: House, take after: House) -> House {
  claim identical(result, House { ..old after, retired_id: result.retired_id })
  claim any_change.retires_lost_ids(before, result)

  var highest = before.retired_id
  for room in before.rooms {
    if after.room(room.id) is none { highest = max(highest, room.id) }
  }

  for was in before.circuits {
    kept: read Circuit? = after.circuit(was.id)
    if kept is none { highest = max(highest, was.id) }
    for part in was.parts {
      if kept?.position_of(part.id) is none { highest = max(highest, part.id) }
    }
  }

  after.retired_id = highest
  after
}
