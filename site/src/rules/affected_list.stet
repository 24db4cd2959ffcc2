// The whole house's affected list, which the Flood screen, the request and the totals all use.
import ./flood
import ./house { House }
import ./readiness
import ./repairs { Standing }

// A part is given by its circuit's position in the house, and its own in that circuit.
pub type Item = panel | part(circuit_at: Int, at: Int)

pub fn of(home: House) -> List<Item> {
  claim every item: Item { result.has(item) == belongs(home, item) }

  var items = List<Item>()
  if flood.is_panel_submerged(home) { items.push(:panel) }
  for circuit_at, circuit in home.circuits {
    for at in flood.affected(home, circuit) { items.push(:part(circuit_at, at)) }
  }

  items
}

pub fn standing(home: House, item: Item) -> Standing {
  match item {
    :panel => readiness.panel_standing(home)
    :part(circuit_at, at) => repairs.standing(home, home.circuits[circuit_at], at)
  }
}

// This looks at no work, so what was under water stays on the list after it's been replaced.
pub spec fn belongs(home: House, item: Item) -> Bool {
  match item {
    :panel => home.panel is some(spot) and flood.was_under_water(home, spot)
    :part(circuit_at, at) => 0 <= circuit_at < home.circuits.size
      and 0 <= at < home.circuits[circuit_at].parts.size
      and flood.is_affected(home, home.circuits[circuit_at], at)
  }
}

// Raising a recorded water level, or measuring it at last, never removes anything from the list.
pub proof fn higher_water_removes_nothing(before: House, after: House) {
  require identical(after, House { ..before, rooms: after.rooms })
  require every id: Int {
    (flood.water_in(after, id) else -1) >= (flood.water_in(before, id) else -1)
  }

  claim every item in of(before) { of(after).has(item) }
}
