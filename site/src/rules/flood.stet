// Which parts the flood affected: those that the water reached, and all that are fed through them.
import ./house { Circuit, Height, House, Spot, max_height }
import ./wiring

// Returns none if the room hasn't been measured.
pub fn water_in(home: House, room_id: Int) -> Height? {
  claim if result is some(water) {
    any room in home.rooms { room.id == room_id and room.water == water }
  }

  claim if result is none and home.rooms.any(room => room.id == room_id) {
    any room in home.rooms { room.id == room_id and room.water is none }
  }

  room = try home.rooms.first_where(room => room.id == room_id)
  room.water
}

// Water that only touched a part's lowest point still counts, but a dry floor wets nothing.
pub fn is_submerged(home: House, spot: Spot) -> Bool {
  claim result == was_under_water(home, spot)

  water = water_in(home, spot.room) else return false
  water >= max(spot.height, 1)
}

pub fn is_panel_submerged(home: House) -> Bool {
  home.panel is some(spot) and is_submerged(home, spot)
}

// `fed_through` has the position of the nearest submerged part on the way to the breaker.
pub type Cause = submerged | fed_through(Int) | fed_by_panel

// Returns why the part at this position is affected, or none if it isn't.
pub fn cause(home: House, circuit: Circuit, at: Int) -> Cause? {
  require 0 <= at < circuit.parts.size
  claim (result is not none) == is_affected(home, circuit, at)
  claim (result == :submerged) == was_under_water(home, circuit.parts[at].spot)
  claim if result is some(:fed_through(from)) {
    wiring.supplies(circuit.parts, from, at) and was_under_water(home, circuit.parts[from].spot)
  }

  claim if result == :fed_by_panel { home.panel is some(spot) and was_under_water(home, spot) }

  if is_submerged(home, circuit.parts[at].spot) { return :submerged }
  for from in wiring.supply_path(circuit.parts, at) {
    if is_submerged(home, circuit.parts[from].spot) { return :fed_through(from) }
  }

  if is_panel_submerged(home) { :fed_by_panel } else { none }
}

// Returns the positions of a circuit's affected parts. Repairs don't take a part off this list.
pub fn affected(home: House, circuit: Circuit) -> List<Int> {
  claim every at in result {
    0 <= at < circuit.parts.size and is_affected(home, circuit, at)
  }

  claim every at in 0..circuit.parts.size {
    if is_affected(home, circuit, at) { result.has(at) }
  }

  var found = List<Int>()
  for at in 0..circuit.parts.size {
    if cause(home, circuit, at) is not none { found.push(at) }
  }

  found
}

// Records a room's flood line.
pub fn set_water(edit home: House, room_id: Int, water: Height?) {
  claim if home.rooms.any(room => room.id == room_id) { water_in(home, room_id) == water }
  claim every other: Int {
    other == room_id or water_in(home, other) == water_in(old home, other)
  }

  // Raising a water level, or measuring it at last, never removes anything from the affected list.
  spec is_raised = (water else -1) >= (water_in(old home, room_id) else -1)
  claim if is_raised {
    every circuit in home.circuits {
      every at in affected(old home, circuit) { affected(home, circuit).has(at) }
    }
  }

  claim if is_raised and is_panel_submerged(old home) { is_panel_submerged(home) }
  claim identical(home, House { ..old home, rooms: home.rooms })

  at = home.rooms.find_where(room => room.id == room_id) else return
  home.rooms[at].water = water
}

// Returns where a flood line ends up if it's moved up by `rise`, or down if that's negative.
pub fn moved_line(water: Height?, rise: Int) -> Height? {
  claim (result is none) == (water is none)
  claim if water is some(was) and result is some(now) {
    (now < was) == (rise < 0 and was > 0) and (now > was) == (rise > 0 and was < max_height)
  }

  claim if water is some(was) and 0 <= was + rise <= max_height { result == some(was + rise) }

  was = try water
  was + rise.clamp(-was, max_height - was)
}

pub spec fn was_under_water(home: House, spot: Spot) -> Bool {
  water_in(home, spot.room) is some(water) and water > 0 and spot.height <= water
}

pub spec fn is_affected(home: House, circuit: Circuit, at: Int) -> Bool {
  (home.panel is some(spot) and was_under_water(home, spot))
    or (any from in 0..circuit.parts.size {
      wiring.supplies(circuit.parts, from, at) and was_under_water(home, circuit.parts[from].spot)
    })
}
