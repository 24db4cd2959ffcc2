// No claim can say what a screen draws, so these read the request and the labels back for every
// reason that a circuit can have to stay off, and every state that an affected part can be in.
import test_tabs { css }
import ./rules/fixtures {
  bedroom_light, cottage, counter_outlet, junction, kitchen, low_outlet, measure, minute, reading,
  work_on,
}
import ./rules/house { Circuit, House, Room, Spot, Work }
import ./steps { open_house, rows }

with test_tabs

const attic = 3

// Its one circuit was flooded, and is now ready.
fn mended() -> House {
  var home = cottage(40)
  home.rooms.push(Room { id: attic, name: "Attic", floor: :upstairs })
  work_on(edit home, low_outlet, :replaced, 2)
  work_on(edit home, bedroom_light, :checked, 2)
  measure(edit home, :insulation, 200.0, 3)
  measure(edit home, :continuity, 0.3, 3)
  home
}

fn add_copy(edit home: House, change: fn(edit Circuit)) {
  number = home.circuits.size + 1
  var circuit = Circuit { ..home.circuits[0], id: 100 - number, breaker: number }
  change(edit circuit)
  home.circuits.push(circuit)
}

// Expects the labels and the request to keep off just these breakers, each for its one reason.
fn expect_off(home: House, expected: [(Int, Str)]) {
  reasons = expected.map(it => "{it.1}")
  tab = open_house(home, "labels")
  expect tab.texts(css(".tag h2")) == expected.map(it => "{it.0} Outlets")
  expect tab.texts(css(".tag li")) == reasons
  expect tab.is_visible("Print {expected.size.with_noun("label", "labels")}")
  tab.set_printing(true)
  expect tab.count(css(".tag .order", text: "Do not switch on")) == expected.size

  tab.visit("/houses/test/request")
  expect tab.texts(css(".off-circuit h4")) == expected.map(it => "{it.0} · Outlets")
  expect tab.texts(css(".off-circuit li")) == reasons
  ready = home.circuits.filter(circuit => not expected.any(it => it.0 == circuit.breaker))
  expect tab.texts(css(".ready-circuits td:first-child strong"))
    == ready.map(circuit => "{circuit.breaker} · Outlets")
  tab.set_printing(false)
  tab.close()
}

test "any one fault gets a circuit a label, and keeps it off the list to restore" {
  set_time_limit(120s)
  var home = mended()
  home.limits.trip_time = none
  add_copy(edit home, it => it.is_kept_off = true)
  add_copy(edit home, it => it.parts.clear())
  add_copy(edit home, it => it.parts[low_outlet].work.clear())
  add_copy(edit home, it => it.parts[bedroom_light].work.clear())
  add_copy(edit home, it => it.parts[bedroom_light].spot.room = attic)
  add_copy(edit home, it => it.has_rcd = true)
  add_copy(edit home, it => it.readings.push(reading(:trip_time, 20.0, 3)))
  add_copy(edit home, it => it.readings.push(reading(:insulation, 0.2, 4)))
  add_copy(edit home, it => it.readings[1] = reading(:continuity, 0.3, 1))
  expect_off(home, [
    (2, "The electrician is holding this circuit back."),
    (3, "No wiring has been recorded."),
    (4, "Part 11 was under water, and is still connected."),
    (5, "Part 12 is fed through a submerged part, and needs a check."),
    (6, "Part 12 is in a room with no flood line."),
    (7, "RCD trip time hasn't been measured."),
    (8, "RCD trip time has no limit from the inspector."),
    (9, "Insulation resistance is 0.2 MΩ, and must be at least 1 MΩ."),
    (10, "Ground continuity hasn't been measured since the latest repair."),
  ])
}

test "a circuit that's held back gets a label even if it's the only one that's off" {
  var home = mended()
  add_copy(edit home, it => it.is_kept_off = true)
  expect_off(home, [(2, "The electrician is holding this circuit back.")])
  expect open_house(home, "request").texts(css(".summary"))
    == ["Please restore the supply to circuit 1 only, and keep circuit 2 off."]
}

test "a fault of the panel's gets every circuit a label" {
  set_time_limit(120s)
  var home = mended()
  for at in [junction, counter_outlet] { work_on(edit home, at, :checked, 2) }
  add_copy(edit home, _ => {})
  for (panel, reason) in [
    (none, "The panel hasn't been placed."),
    (some(Spot { room: attic, height: 150 }), "The panel is in a room with no flood line."),
    (
      some(Spot { room: kitchen, height: 40 }),
      "The panel was under water, and hasn't been replaced.",
    ),
  ] {
    expect_off(House { ..home, panel }, [(1, reason), (2, reason)])
  }
}

test "the request names a submerged panel and all that it fed, even once they've been dealt with" {
  var home = mended()
  home.panel = Spot { room: kitchen, height: 35 }
  home.panel_replacements.push(minute(1))
  for at in [junction, counter_outlet] { work_on(edit home, at, :checked, 2) }
  add_copy(edit home, it => {
    it.is_kept_off = true
    it.parts[junction].work.clear()
    it.parts[low_outlet].work = [Work { action: :disconnected, at: minute(2) }]
    it.parts[counter_outlet].spot.room = attic
  })

  expected: List<Text> = [
    "Panel | All | Kitchen, 35 cm up | 5 cm under water | Replaced",
    "Part 10 | 1 | Kitchen, 200 cm up | Fed by the submerged panel | Checked dry",
    "Part 11 | 1 | Kitchen, 30 cm up | 10 cm under water | Replaced",
    "Part 12 | 1 | Bedroom, 0 cm up | Fed through Part 11 | Checked dry",
    "Part 13 | 1 | Kitchen, 110 cm up | Fed by the submerged panel | Checked dry",
    "Part 10 | 2 | Kitchen, 200 cm up | Fed by the submerged panel | Needs a check",
    "Part 11 | 2 | Kitchen, 30 cm up | 10 cm under water | Disconnected",
    "Part 12 | 2 | Bedroom, 0 cm up | Fed through Part 11 | Disconnected",
    "Part 13 | 2 | Attic, 110 cm up | Fed by the submerged panel | No flood line",
  ]
  tab = open_house(home, "flood")
  expect rows(tab, ".affected", 5) == expected and tab.is_visible("9 affected, 2 still to resolve")
  tab.click("Request")
  expect tab.is_visible("Request for partial reconnection")
  tab.set_printing(true)
  expect rows(tab, ".affected", 5) == expected
}
