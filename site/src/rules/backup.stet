// The file in which houses are backed up, or handed to another device.
import json { Json }
import ./house { Circuit, House }

data Backup { houses: List<House> }
Backup is Json { is_saved = true }

pub fn encode(houses: [House]) -> Text { json.encode(Backup { houses: houses.list() }) }

// Returns none unless the whole file is one that this page could have written. A name that isn't
// known is refused too, since skipping it could drop a repair.
pub fn decode(text: Str) -> List<House>? {
  backup = json.decode_strict<Backup>(text) catch _ { return none }
  if backup.houses.all(is_sound) { backup.houses } else { none }
}

// Nothing is ever replaced, since either copy of a house might have the later readings. One that
// differs from the saved copy is added beside it, with an address that tells them apart.
pub fn houses_to_add(found: [House], saved: [House]) -> List<House> {
  claim every home in found {
    renamed = House { ..home, address: "{home.address} (from a backup)" }
    saved.has(home) or saved.has(renamed) or result.has(home) or result.has(renamed)
  }

  claim every home in result { not saved.has(home) }

  // Loading never gives two houses the same address.
  claim every at, home in result {
    (every other in saved { other.address != home.address })
      and (every earlier in 0..at { result[earlier].address != home.address })
  }

  var fresh = List<House>()
  for home in found {
    renamed = House { ..home, address: "{home.address} (from a backup)" }
    if saved.has(home) or saved.has(renamed) { continue }
    fresh.push(if saved.any(it => it.address == home.address) { renamed } else { home })
  }

  fresh
}

fn is_sound(home: House) -> Bool {
  are_distinct(home.rooms.map(room => room.id))
    and are_distinct(home.circuits.map(circuit => circuit.id))
    and are_distinct(home.circuits.map(circuit => Int(circuit.breaker)))
    and (home.panel is not some(spot) or home.room(spot.room) is not none)
    and home.circuits.all(circuit => has_sound_parts(home, circuit))
}

fn has_sound_parts(home: House, circuit: Circuit) -> Bool {
  var deepest_allowed = 0
  for part in circuit.parts {
    if part.depth > deepest_allowed or home.room(part.spot.room) is none { return false }
    deepest_allowed = part.depth + 1
  }

  are_distinct(circuit.parts.map(part => part.id))
}

fn are_distinct(numbers: [Int]) -> Bool { Set.of(numbers).size == numbers.size }
