// A house that's partway through its repairs, with a circuit in each state that's worth seeing.
import ./rules/house {
  Action, Amount, Circuit, Crew, Height, House, Kind, Limits, Name, Part, Reading, Room, Spot, Test,
  Work,
}

pub const days_since_flood = 3

const hall = 1
const kitchen = 2
const living_room = 3
const bedroom = 4
const bathroom = 5
const cellar = 6

// Its work was all done in the few hours before `now`.
pub fn house(now: Moment) -> House {
  House {
    address: "14 Ferry Lane (example)",
    meter: "K21 448 093",
    crew: Crew { electrician: "Dana Okafor", license: "E-20417", inspector: "M. Lindqvist" },
    limits: Limits { insulation: 1.0, continuity: 1.5, trip_time: 300.0 },
    rooms: [
      Room { id: hall, name: "Hall", floor: :ground, water: 55 },
      Room { id: kitchen, name: "Kitchen", floor: :ground, water: 62 },
      Room { id: living_room, name: "Living room", floor: :ground, water: 48 },
      Room { id: bedroom, name: "Bedroom", floor: :upstairs, water: 0 },
      Room { id: bathroom, name: "Bathroom", floor: :upstairs, water: 0 },
      Room { id: cellar, name: "Cellar", floor: :basement, water: 215 },
    ],
    panel: Spot { room: hall, height: 150 },
    circuits: [
      lights(now),
      kitchen_outlets(now),
      living_room_outlets(now),
      upstairs_outlets(now),
      porch_and_cellar(now),
      water_heater(),
    ],
  }
}

// It stayed dry, and has passed.
fn lights(now: Moment) -> Circuit {
  Circuit {
    id: 1,
    breaker: 1,
    name: "Lights",
    parts: [
      part(1, 0, "Hall ceiling box", :junction, hall, 220),
      part(2, 1, "Kitchen light", :fixture, kitchen, 215),
      part(3, 1, "Bedroom switch", :switch, bedroom, 120),
      part(4, 2, "Bedroom light", :fixture, bedroom, 215),
    ],
    readings: [reading(:insulation, 250.0, now - 4h), reading(:continuity, 0.82, now - 4h)],
  }
}

// It failed, was repaired, and has passed.
fn kitchen_outlets(now: Moment) -> Circuit {
  Circuit {
    id: 2,
    breaker: 2,
    name: "Kitchen outlets",
    has_rcd: true,
    parts: [
      part(1, 0, "Kitchen junction", :junction, kitchen, 170),
      after(part(2, 1, "Dishwasher outlet", :outlet, kitchen, 25), :replaced, now - 3h),
      after(part(3, 2, "Counter outlet", :outlet, kitchen, 110), :checked, now - 170m),
    ],
    readings: [
      reading(:insulation, 0.08, now - 230m),
      reading(:insulation, 180.0, now - 160m),
      reading(:continuity, 0.41, now - 160m),
      reading(:trip_time, 28.0, now - 160m),
    ],
  }
}

// Its repairs haven't begun.
fn living_room_outlets(now: Moment) -> Circuit {
  Circuit {
    id: 3,
    breaker: 3,
    name: "Living room outlets",
    has_rcd: true,
    parts: [
      part(1, 0, "TV outlet", :outlet, living_room, 115),
      part(2, 1, "Sofa outlet", :outlet, living_room, 30),
      part(3, 2, "Wall light", :fixture, living_room, 175),
    ],
    readings: [reading(:insulation, 0.12, now - 220m), reading(:continuity, 0.56, now - 220m)],
  }
}

// Its rooms are dry, but its cable dipped into the water, and was replaced after the tests.
fn upstairs_outlets(now: Moment) -> Circuit {
  Circuit {
    id: 4,
    breaker: 4,
    name: "Upstairs outlets",
    parts: [
      after(part(1, 0, "Cable under the stairs", :cable, hall, 22), :replaced, now - 1h),
      after(part(2, 1, "Bedside outlet", :outlet, bedroom, 35), :checked, now - 50m),
      after(part(3, 2, "Shaver outlet", :outlet, bathroom, 140), :checked, now - 45m),
    ],
    readings: [reading(:insulation, 4.5, now - 210m), reading(:continuity, 0.74, now - 210m)],
  }
}

// It can be restored without its flooded branch.
fn porch_and_cellar(now: Moment) -> Circuit {
  Circuit {
    id: 5,
    breaker: 5,
    name: "Porch and cellar",
    parts: [
      part(1, 0, "Porch switch", :switch, hall, 120),
      after(part(2, 1, "Cellar junction", :junction, cellar, 170), :disconnected, now - 2h),
      part(3, 2, "Freezer outlet", :outlet, cellar, 60),
    ],
    readings: [reading(:insulation, 95.0, now - 110m), reading(:continuity, 0.38, now - 110m)],
  }
}

fn water_heater() -> Circuit {
  Circuit {
    id: 6,
    breaker: 6,
    name: "Water heater",
    parts: [
      part(1, 0, "Heater switch", :switch, cellar, 140),
      part(2, 1, "Water heater", :fixture, cellar, 35),
    ],
  }
}

fn part(id: Int, depth: Size, name: Name, kind: Kind, room: Int, height: Height) -> Part {
  Part { id, name, kind, spot: Spot { room, height }, depth }
}

fn after(found: Part, action: Action, at: Moment) -> Part {
  Part { ..found, work: [Work { action, at }] }
}

fn reading(test: Test, value: Amount, at: Moment) -> Reading { Reading { test, value, at } }
