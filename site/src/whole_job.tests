// Tests that cross the screens: a job from start to finish, a large house, and random use.
import test_tabs { BrowserTab, css, open_tab }
import time
import ./example
import ./rules/backup
import ./rules/house { Circuit, House, Part, Spot, Work }
import ./steps {
  add_circuit, add_room, breakers, choose_circuit, correct, first_stage, issue_request, load_backup,
  open_circuit, open_example, open_house, parts, pass_circuit_3, pass_tests, reasons, request_head,
}

with test_tabs

test "the steps in README.md take the example's circuit 3 from Off to Live" {
  set_time_limit(120s)
  tab = open_circuit("Living room outlets")
  expect reasons(tab).size == 4 and breakers(tab) == "Ready, Ready, Off, Off, Ready, Off"
  choose_circuit(tab, "Living room outlets")
  tab.click("Mark replaced: Sofa outlet")
  tab.click("Mark checked dry: Wall light")
  pass_circuit_3(tab)
  expect breakers(tab) == "Ready, Ready, Ready, Off, Ready, Off"
  issue_request(tab)
  expect request_head(tab)[2]
    == "Please restore the supply to circuits 1, 2, 3, and 5 only, and keep circuits 4 and 6 off."
  expect breakers(tab) == "Requested, Requested, Requested, Off, Requested, Off"
  choose_circuit(tab, "Living room outlets")
  tab.click("Mark switched on")
  expect breakers(tab) == "Requested, Requested, Live, Off, Requested, Off"
}

test "a house is taken from a blank form to a full request" {
  set_time_limit(120s)
  tab = open_tab("/")
  tab.click("Start a house")
  tab.type("Address", "2 Mill Road")
  tab.click("Start")
  tab.type("Date of the flood", "2027-02-26")
  tab.type("Limit for Insulation resistance", "1")
  tab.type("Limit for Ground continuity", "0.5")
  for label in ["Electrician", "License number", "Inspector"] { tab.type(label, "Someone") }

  tab.click("Next: Flood")
  add_room(tab, "Shop", "40")
  tab.click("Next: Circuits")
  add_circuit(tab, "Till")
  tab.click("Add a part")
  tab.type("Room", "Shop")
  tab.type("Lowest point in cm", "35")
  tab.click("Add")
  tab.click("Close")
  tab.click("Mark replaced: Shop outlet")
  pass_tests(tab)
  expect reasons(tab) == ["The panel hasn't been placed."]

  tab.click("Go to Flood")
  tab.click("Place the panel")
  tab.click("Save")
  expect tab.count(css(".field-error")) > 0
  tab.type("Room", "Shop")
  tab.type("Lowest point in cm", "140")
  tab.click("Save")
  tab.click("Request")
  expect tab.is_visible("Request for full reconnection")
    and not tab.is_disabled("Print the request")
  tab.click("Next: Labels")
  expect tab.is_visible("Every circuit is ready, so none needs a label.")
}

// Each of its 24 circuits is a chain of 12 outlets, all under water.
fn large_house() -> House {
  outlets = List.filled_by(12, at => {
    Part {
      id: at + 1,
      name: "Outlet {at + 1}",
      kind: :outlet,
      spot: Spot { room: 1 + at % 3, height: 30 },
      depth: at,
    }
  })

  House {
    ..example.house(Moment.epoch()),
    address: "The Old Mill",
    circuits: List.filled_by(24, at => Circuit {
      id: at + 1,
      breaker: at + 1,
      name: "Outlets",
      parts: copy outlets,
    }),
  }
}

test "a large house's printout has every affected part, and none of the page's controls" {
  set_time_limit(120s)
  tab = open_tab("/")
  load_backup(tab, backup.encode([large_house()]))
  tab.click("The Old Mill")
  tab.click("Request")
  expect tab.is_visible("Print the request")
  tab.set_printing(true)
  expect tab.count(css(".affected .badge")) == 288 and tab.count(css(".off-circuit")) == 24
  expect not tab.is_visible("Print the request") and not tab.is_visible("All houses")
}

test "a large house's request is issued, and all its circuits are switched on" {
  set_time_limit(120s)
  var home = large_house()
  home.flood_date = time.date(Moment.epoch() - 24h)
  passes = example.house(Moment.epoch()).circuits[0].readings
  for edit circuit in home.circuits {
    circuit.readings = copy passes
    for edit part in circuit.parts {
      part.work = [Work { action: :replaced, at: Moment.epoch() - 5h }]
    }
  }

  tab = open_house(home, "job")
  issue_request(tab)
  tab.reload()
  tab.set_printing(true)
  expect tab.count(css(".affected .badge")) == 288 and tab.count(css(".to-restore tbody tr")) == 24
  tab.set_printing(false)
  tab.click("Circuits")
  tab.click("Mark all switched on")
  expect breakers(tab) == List<Text>.filled(24, "Live").join(", ")
}

test "a long chain of repaired parts is moved, on a phone, to a circuit that has all their names" {
  set_time_limit(120s)
  var home = large_house()
  chain = List.filled_by(60, at => Part {
    ..home.circuits[0].parts[0],
    id: at + 1,
    name: "Outlet {at + 1}",
    depth: at,
    work: [Work { action: :replaced, at: Moment.epoch() }],
  })

  home.circuits[0] = Circuit { ..home.circuits[0], name: "Workshop", parts: chain }
  home.circuits[1].parts = chain
  tab = open_house(home, "circuits")
  tab.resize(360, 740)
  correct(tab, "Outlet 1")
  tab.type("Circuit", "2 · Outlets")
  tab.type("Fed from", "Outlet 60")
  expect not tab.overflows_horizontally(css("dialog"))
  tab.click("Save")
  expect parts(tab) == chain.map(part => "{part.name}") + chain.map(part => "{part.name} 2")
  expect tab.count(css(".entry")) == 121 and not tab.overflows_horizontally(css("html"))
  choose_circuit(tab, "Workshop")
  expect tab.count(css(".part")) == 0 and tab.count(css(".entry")) == 61
}

test "random use of a house with live circuits never panics" {
  set_time_limit(120s)
  tab = first_stage()

  // A page that's shorter after a reload keeps going back to its end until a person scrolls it. A
  // test's click doesn't count as that and would miss, so this window is too tall to scroll.
  tab.resize(1280, 2600)
  tab.run_random_steps(40)
  tab.visit("/houses/example/request?number=99")
  tab.run_random_steps(20)
}

test "random use never panics" {
  set_time_limit(120s)
  open_example("Flood").run_random_steps(40)
  open_tab("/houses/example/circuits?circuit=3").run_random_steps(60)
}
