// What an electrician records about one house. Everything else is worked out from this.
import json { Json }
import time { Date }
import ./history { Entry }
import ./issued { Issued }

pub const max_height = 1000

// Centimeters above a room's floor.
pub type Height = Int where 0 <= it <= max_height, "Enter whole centimeters, from 0 to 1000."
pub type Name = Text where not it.is_blank(), "Enter a name."

pub table Floor | label: Str {
  upstairs      | "Upstairs"
  ground        | "Ground floor"
  basement      | "Basement"
}

// The water is none until it has been measured, and 0 in a room that stayed dry.
pub data Room { key id: Int, name: Name, floor: Floor, water: Height? = none }

// Where something's lowest point was during the flood.
pub data Spot { room: Int, height: Height }

pub table Kind | label: Str {
  outlet       | "Outlet"
  switch       | "Switch"
  junction     | "Junction"
  cable        | "Cable low point"
  fixture      | "Light or appliance"
}

// Looking inside a part changes nothing, so a check isn't a repair and earlier tests still count.
// Work that `connects` gives a part a supply, and so ends a disconnection.
pub table Action | label: Str     | is_repair: Bool | connects: Bool {
  replaced       | "Replaced"     | true            | false
  disconnected   | "Disconnected" | true            | false
  reconnected    | "Reconnected"  | true            | true
  rewired        | "Rewired"      | true            | true
  checked        | "Checked dry"  | false           | false
}

// The time is when the work was done, which may be well before it was entered. If it was
// typed, `at` is the latest that it can have been, and `not_before` is the earliest.
pub data Work { action: Action, at: Moment, not_before: Moment? = none }

pub fn Work.earliest(self) -> Moment { min(@at, @not_before else @at) }

// The depth is the number of parts between this one and its breaker. See wiring.stet.
pub data Part {
  key id: Int,
  name: Name,
  kind: Kind,
  spot: Spot,
  depth: Size = 0,
  work: List<Work> = [],
}

// A reading has to reach its limit if that's a minimum, and otherwise mustn't go over it.
pub table Test | label: Str              | unit: Str | has_minimum: Bool {
  insulation   | "Insulation resistance" | "MΩ"      | true
  continuity   | "Ground continuity"     | "Ω"       | false
  trip_time    | "RCD trip time"         | "ms"      | false
}

pub type Amount = Decimal(3) where 0 <= it <= 1_000_000, "Enter a number from 0 to 1000000."

// The time is when the meter was read. If it was typed, `at` is the earliest that it can have been,
// and `not_after` is the latest.
pub data Reading { test: Test, value: Amount, at: Moment, not_after: Moment? = none }

pub fn Reading.latest(self) -> Moment { max(@at, @not_after else @at) }

// There are no defaults, since only the inspector can say what passes.
pub data Limits {
  insulation: Amount? = none,
  continuity: Amount? = none,
  trip_time: Amount? = none,
}

pub fn Limits.of(self, test: Test) -> Amount? {
  match test {
    :insulation => @insulation
    :continuity => @continuity
    :trip_time => @trip_time
  }
}

pub fn Limits.set(edit self, test: Test, limit: Amount?) {
  claim every other: Test {
    @of(other) == if other == test { limit } else { old @of(other) }
  }

  match test {
    :insulation => @insulation = limit
    :continuity => @continuity = limit
    :trip_time => @trip_time = limit
  }
}

pub type Breaker = Int where 1 <= it <= 999, "Enter a number from 1 to 999."

// It isn't a repair, and isn't one of the entries that can be struck out.
pub data Switching { is_on: Bool, at: Moment }

// When a part was repaired, before it was moved to another circuit. The work goes with the part,
// and this stays behind so that the old circuit's earlier readings don't count again.
pub data MovedRepair { part_name: Name, at: Moment }

pub data Circuit {
  key id: Int,
  breaker: Breaker,
  name: Name,
  has_rcd: Bool = false,
  is_kept_off: Bool = false,  // The electrician can hold back a circuit that would be ready.
  parts: List<Part> = [],
  readings: List<Reading> = [],
  switchings: List<Switching> = [],  // Oldest first.
  moved_repairs: List<MovedRepair> = [],
}

pub data Crew { electrician: Text = "", license: Text = "", inspector: Text = "" }

pub type Address = Text where not it.is_blank(), "Enter the address."

// The panel feeds every circuit. It's none until its place has been recorded.
pub data House {
  address: Address,
  meter: Text = "",
  flood_date: Date? = none,
  crew: Crew = Crew {},
  limits: Limits = Limits {},
  rooms: List<Room> = [],
  panel: Spot? = none,
  panel_replacements: List<Moment> = [],
  circuits: List<Circuit> = [],
  requests: List<Issued> = [],  // Oldest first.
  retired_id: Int = 0,          // The highest id of a room, circuit or part that it has lost.
}

pub House is Json {
  is_saved = true
  version = 2
  fn upgrade(take old: HouseV1) -> House {
    House {
      address: old.address,
      meter: old.meter,
      crew: old.crew,
      limits: old.limits,
      rooms: old.rooms,
      panel: old.panel,
      panel_replacements: if old.panel_replaced_at is some(at) { [at] } else { [] },
      circuits: old.circuits,
    }
  }
}

// A house as the first version saved it, with only its latest new panel.
data HouseV1 {
  address: Address,
  meter: Text = "",
  crew: Crew = Crew {},
  limits: Limits = Limits {},
  rooms: List<Room> = [],
  panel: Spot? = none,
  panel_replaced_at: Moment? = none,
  circuits: List<Circuit> = [],
}

pub HouseV1 is Json

// Why a change wasn't made. Something is `gone` if another tab has just removed it.
pub type Refusal =
  | gone
  | in_the_future
  | before_the_flood(Date)
  | after_entry(Circuit, Entry)
  | after_new_panel(Moment)
  | cut_off_since
  | room_name_taken
  | breaker_taken
  | room_in_use
  | part_has_work
  | feeds_itself
  | circuit_is_live
  | not_covered
  | draft
  | switch_off_first
  | asks_for_nothing
  | changed_meanwhile

pub fn House.circuit(self, id: Int) -> edit Circuit? { @circuits.first_where(it => it.id == id) }

pub fn House.room(self, id: Int) -> edit Room? { @rooms.first_where(it => it.id == id) }

pub fn Circuit.position_of(self, part_id: Int) -> Int? { @parts.find_where(it => it.id == part_id) }
