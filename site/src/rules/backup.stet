// The file in which houses are backed up, or handed to another device.
import json { Json }
import unicode
import ./addresses
import ./house { Circuit, House }

data Backup { houses: List<House> }
Backup is Json { is_saved = true }

pub fn encode(houses: [House]) -> Text { json.encode(Backup { houses: houses.list() }) }

// Returns none unless the whole file is one that this page could have written. A name that isn't
// known is refused too, since skipping it could drop a repair.
pub fn decode(text: Str) -> List<House>? {
  backup = json.decode_strict<Backup>(text) catch _ { return none }
  if backup.houses.all(is_sound) { backup.houses } else { none }
}

// Nothing is ever replaced, since either copy of a house might have the later readings. One that
// differs from every copy here is added beside them, with an address that tells them apart.
pub fn houses_to_add(found: [House], saved: [House]) -> List<House> {
  claim every home in found { is_among(home, saved) or is_among(home, result) }
  claim every home in result { not is_among(home, saved) }

  // So loading the same file again adds nothing.
  claim if (every home in found { is_among(home, saved) }) { result.is_empty() }

  // Loading never gives two houses the same address.
  claim every at, home in result {
    (every other in saved { other.address != home.address })
      and (every earlier in 0..at { result[earlier].address != home.address })
  }

  var fresh = List<House>()
  var taken = Set.of(saved.map(it => unicode.name_key(it.address)))
  for done, home in found {
    invariant every earlier in found[..done] {
      is_among(earlier, saved) or is_among(earlier, fresh)
    }

    invariant every other in saved { taken.has(unicode.name_key(other.address)) }
    invariant every other in fresh { taken.has(unicode.name_key(other.address)) }

    if is_among(home, saved) or is_among(home, fresh) { continue }
    address = addresses.first_free(home.address, taken)
    taken.add(unicode.name_key(address))
    fresh.push(House { ..home, address })
  }

  fresh
}

// Whether one of the others is this house in every way, apart from the ending of its address and
// the ids that it has retired.
fn is_among(home: House, others: [House]) -> Bool {
  others.any(other => {
    addresses.without_endings(other.address) == addresses.without_endings(home.address)
      and other == House { ..copy home, address: other.address, retired_id: other.retired_id }
  })
}

fn is_sound(home: House) -> Bool {
  are_distinct(home.rooms.map(room => room.id))
    and are_distinct(home.circuits.map(circuit => circuit.id))
    and are_distinct(home.circuits.map(circuit => Int(circuit.breaker)))
    and (home.panel is not some(spot) or home.room(spot.room) is not none)
    and home.circuits.all(circuit => has_sound_parts(home, circuit))
    and has_sound_requests(home)
}

fn has_sound_requests(home: House) -> Bool {
  for at, request in home.requests {
    ids = request.lines.map(line => line.circuit_id)
    if request.number != at + 1 or not are_distinct(ids) { return false }
  }

  true
}

fn has_sound_parts(home: House, circuit: Circuit) -> Bool {
  var deepest_allowed = 0
  for part in circuit.parts {
    if part.depth > deepest_allowed or home.room(part.spot.room) is none { return false }
    deepest_allowed = part.depth + 1
  }

  are_distinct(circuit.parts.map(part => part.id))
}

fn are_distinct(numbers: [Int]) -> Bool { Set.of(numbers).size == numbers.size }
