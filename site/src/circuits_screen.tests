import test_tabs { BrowserTab, css, open_tab }
import ./steps {
  add_circuit, breakers, changes, choose_circuit, issue_request, open_circuit, open_example,
  reasons, remove_circuit, renumber, title,
}

with test_tabs

test "the breakers show which circuits are ready, and each that isn't says why" {
  tab = open_circuit("Living room outlets")
  expect tab.texts(css(".breaker .state")) == ["Ready", "Ready", "Off", "Off", "Ready", "Off"]
  expect reasons(tab) == [
    "Sofa outlet was under water, and is still connected.",
    "Wall light is fed through a submerged part, and needs a check.",
    "Insulation resistance is 0.12 MΩ, and must be at least 1 MΩ.",
    "RCD trip time hasn't been measured.",
  ]
  expect tab.count(css(".marker")) == 4

  tab.click(css(".breaker .name", text: "Upstairs outlets"))
  tab.reload()
  expect reasons(tab) == [
    "Insulation resistance hasn't been measured since the latest repair.",
    "Ground continuity hasn't been measured since the latest repair.",
  ]
}

test "a new circuit gets the next breaker, and starts out off" {
  tab = open_circuit("Lights")
  tab.click("Add a circuit")
  expect tab.value("Breaker number") == "7"
  tab.type("Name", "Garage")
  tab.type("Breaker number", "2")
  tab.click("Save")
  expect tab.is_visible("Another circuit has that number.")
  tab.type("Breaker number", "9")
  tab.click("Save")
  expect tab.is_visible("Circuit 9 · Garage") and reasons(tab)[0] == "No wiring has been recorded."
}

test "a circuit that's ready can be held back, or removed after a yes" {
  tab = open_circuit("Lights")
  expect tab.is_visible("Ready for power")
  tab.click("Edit the circuit")
  tab.click("Keep it off, even if it passes")
  tab.click("Save")
  expect reasons(tab) == ["The electrician is holding this circuit back."]
  remove_circuit(tab)
  expect tab.texts(css(".breaker strong")) == ["2", "3", "4", "5", "6"]
  expect tab.count(css("dialog")) == 0
}

test "renaming a circuit doesn't excuse it from its trip test" {
  tab = open_circuit("Living room outlets")
  tab.click("Edit the circuit")
  tab.type("Name", "Lounge")
  tab.click("Save")
  expect tab.is_visible("Circuit 3 · Lounge")
    and reasons(tab).has("RCD trip time hasn't been measured.")
}

test "a circuit that's found to have an RCD needs a trip time" {
  tab = open_circuit("Lights")
  tab.click("Edit the circuit")
  tab.click("It has an RCD or GFCI, so it needs a trip test")
  tab.click("Save")
  expect reasons(tab) == ["RCD trip time hasn't been measured."]
}

test "renumbering the circuit that the screen opened on doesn't show another" {
  tab = open_example("Circuits")
  renumber(tab, 9)
  expect title(tab) == "Circuit 9 · Lights"
  tab.type("New Insulation resistance", "0.1")
  tab.click("Record readings")
  expect tab.texts(css(".breaker :is(.state, .name)"))[..2] == ["Ready", "Kitchen outlets"]
  expect tab.texts(css(".breaker :is(.state, .name)"))[10..] == ["Off", "Lights"]
}

type Arrival = by_breaker | by_step | after_a_removal | by_a_stale_link

fn arrive_at_lights(arrival: Arrival) -> BrowserTab {
  tab = open_example("Circuits")
  match arrival {
    :by_breaker => choose_circuit(tab, "Lights")
    :by_step => tab.click("Circuits")
    :after_a_removal => {
      choose_circuit(tab, "Water heater")
      remove_circuit(tab)
    }
    :by_a_stale_link => tab.visit("/houses/example/circuits?circuit=99")
  }

  tab
}

test "however a circuit came on the screen, it stays there through any change of order" {
  set_time_limit(120s)
  tab = arrive_at_lights(each(Arrival.all))
  other = open_tab("/houses/example/circuits?circuit=1")
  tab.type("New Insulation resistance", "0.1")
  renumber(other, 9)
  expect title(tab) == "Circuit 9 · Lights"
  add_circuit(other, "Garage", number: 1)
  renumber(tab, 8)
  expect tab.value("New Insulation resistance") == "0.1"
  tab.reload()
  expect title(tab) == "Circuit 8 · Lights"
}

test "undoing a circuit's removal brings back its cover, but doesn't put it back on the screen" {
  tab = open_example("Request")
  issue_request(tab)
  choose_circuit(tab, "Kitchen outlets")
  remove_circuit(tab)
  tab.click("Undo")
  expect title(tab) == "Circuit 1 · Lights"
  expect breakers(tab) == "Requested, Requested, Off, Off, Requested, Off"
  expect changes(tab) == [] and tab.count(css(".mark")) == 0
}

test "Back leaves the Circuits screen in one press" {
  tab = open_example("Circuits")
  tab.back()
  expect tab.address() == "/houses/example/flood"
}
