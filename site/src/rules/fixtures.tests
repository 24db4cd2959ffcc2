// A small house that the rules' tests share.
import time
import ./house {
  Action, Amount, Circuit, Crew, Height, House, Limits, Part, Reading, Room, Spot, Test, Work,
}
import ./issuing
import ./sheet { Fact, Sheet }
import ./timing { Day, TypedTime, When }

pub const kitchen = 1
pub const bedroom = 2

// The positions of the circuit's parts.
pub const junction = 0
pub const low_outlet = 1
pub const bedroom_light = 2
pub const counter_outlet = 3

fn part(id: Int, room: Int, height: Height, depth: Size) -> Part {
  Part { id, name: "Part {id}", kind: :outlet, spot: Spot { room, height }, depth }
}

// The junction feeds both outlets, and the low outlet feeds the light upstairs.
pub fn cottage(water: Height?) -> House {
  parts = [
    part(10, kitchen, 200, 0),
    part(11, kitchen, 30, 1),
    part(12, bedroom, 0, 2),
    part(13, kitchen, 110, 1),
  ]

  House {
    address: "1 Ferry Lane",
    limits: Limits { insulation: 1.0, continuity: 0.5, trip_time: 300.0 },
    rooms: [
      Room { id: kitchen, name: "Kitchen", floor: :ground, water },
      Room { id: bedroom, name: "Bedroom", floor: :upstairs, water: 0 },
    ],
    panel: Spot { room: kitchen, height: 150 },
    circuits: [Circuit { id: 1, breaker: 1, name: "Outlets", parts: parts.list() }],
  }
}

// A house as the page's first version saved it. Its one circuit was tested before its new panel.
pub const first_version = """
  \{"address":"1 Ferry Lane","meter":"K21","crew":\{"electrician":"","license":"","inspector":"Ida"},
  "limits":\{"insulation":1.000,"continuity":0.500},
  "rooms":[\{"id":1,"name":"Kitchen","floor":"ground","water":40}],
  "panel":\{"room":1,"height":150},"panel_replaced_at":"2027-01-15T08:04:00.000Z",
  "circuits":[\{"id":1,"breaker":1,"name":"Outlets","has_rcd":false,"is_kept_off":false,
  "parts":[\{"id":10,"name":"Part 10","kind":"outlet","spot":\{"room":1,"height":30},"depth":0,
  "work":[\{"action":"replaced","at":"2027-01-15T08:02:00.000Z"}]}],
  "readings":[\{"test":"insulation","value":200.000,"at":"2027-01-15T08:03:00.000Z"},
  \{"test":"continuity","value":0.300,"at":"2027-01-15T08:03:00.000Z"}]}]}
  """

pub fn minute(number: u8) -> Moment { Moment.from_seconds(1_800_000_000 + Int(number) * 60) }

pub fn utc(text: Str) -> Moment {
  time.parse("{text}:00Z") else panic("a test's time is valid")
}

// What a time that's typed as this minute means.
pub fn during(number: u8) -> TypedTime { TypedTime(minute(number), minute(number) + 59_999ms) }

pub fn work_on(edit home: House, position: Int, action: Action, at: u8) {
  home.circuits[0].parts[position].work.push(Work { action, at: minute(at) })
}

pub fn reading(test: Test, value: Amount, at: u8) -> Reading {
  Reading { test, value, at: minute(at) }
}

pub fn measure(edit home: House, test: Test, value: Amount, at: u8) {
  home.circuits[0].readings.push(reading(test, value, at))
}

pub fn flood_day() -> Day { Day { date: time.date(minute(0)), began: minute(0) } }

// Dates an entry in a house that has no flood date.
pub fn at_clock(clock: Moment, typed: TypedTime? = none) -> When {
  When { clock, typed, flood: none }
}

// Dates an entry in a house that has `flood_day`.
pub fn after_flood(clock: Moment, typed: TypedTime? = none) -> When {
  When { clock, typed, flood: flood_day() }
}

// It has all that a request needs. Its first circuit is ready, and its second is only held back.
pub fn signed_cottage() -> House {
  var home = cottage(40)
  home.flood_date = flood_day().date
  home.crew = Crew { electrician: "Ada", license: "E-1", inspector: "Ida" }
  work_on(edit home, low_outlet, :replaced, 2)
  work_on(edit home, bedroom_light, :checked, 2)
  measure(edit home, :insulation, 200.0, 3)
  measure(edit home, :continuity, 0.3, 3)
  home.circuits.push(Circuit { ..home.circuits[0], id: 2, breaker: 2, is_kept_off: true })
  home
}

// The rules read only these of a request's words. Every version has issued them under these labels.
pub fn sheet_for(home: House) -> Sheet {
  Sheet {
    scope: :partial,
    title: "",
    issued_at: "",
    summary: "",
    notes: [],
    particulars: [
      Fact { label: "Address", text: home.address },
      Fact { label: "Meter", text: home.meter },
      Fact { label: "Electrician", text: home.crew.electrician },
      Fact { label: "License", text: home.crew.license },
      Fact { label: "Inspector", text: home.crew.inspector },
    ],
    to_restore: [],
    already_on: [],
    off: [],
    affected: [],
  }
}

pub fn issue(edit home: House) {
  sheet = sheet_for(home)
  issuing.issue(edit home, minute(100), sheet)
}

pub fn requested_cottage() -> House {
  var home = signed_cottage()
  issue(edit home)
  home
}
