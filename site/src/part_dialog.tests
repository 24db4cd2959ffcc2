// Correcting a part, and moving it to another circuit.
import test_tabs { BrowserTab, css, open_tab }
import ./rules/fixtures { cottage }
import ./steps {
  at_depth, begin_move, breakers, changes, choose_circuit, correct, entries, first_stage,
  issue_request, load_backup, name_field, open_circuit, open_example, open_house, parts, pass_tests,
  reasons, replace_part, rewired_box, save_as_correction, standings, title,
}

with test_tabs

fn feeders(tab: BrowserTab) -> List<Text> { tab.texts(css(".pair label:nth-child(2) option")) }

fn feeder(tab: BrowserTab) -> Text {
  tab.texts(css(".pair label:nth-child(2) option[value=\"{tab.value("Fed from")}\"]"))[0]
}

test "the circuit starts on the part's own, and another offers its breaker and its parts" {
  tab = open_circuit("Living room outlets")
  correct(tab, "Wall light")
  expect (tab.value("Circuit"), tab.value("Fed from")) == ("3", "2")
  expect not tab.is_visible(rewired_box)
  tab.type("Circuit", "6 · Water heater")
  expect feeders(tab) == ["The breaker", "Heater switch", "Water heater"]
  expect tab.value("Fed from") == "" and tab.is_checked(rewired_box)
  tab.type("Fed from", "Heater switch")
  tab.type("Circuit", "1 · Lights")
  expect tab.value("Fed from") == ""

  tab.type("Circuit", "3 · Living room outlets")
  expect feeders(tab) == ["The breaker", "TV outlet", "Sofa outlet"]
  expect tab.value("Fed from") == "2" and not tab.is_visible(rewired_box)
  tab.click("Save")
  expect at_depth(tab, 2) == ["Wall light"] and entries(tab).size == 2
}

test "the box for a move starts out ticked, and stays unticked from one circuit to the next" {
  tab = open_circuit("Water heater")
  correct(tab, "Water heater")
  tab.type("Fed from", "The breaker")
  expect not tab.is_checked(rewired_box)
  tab.type("Circuit", "1 · Lights")
  expect tab.is_checked(rewired_box)
  tab.click(rewired_box)
  tab.type("Circuit", "6 · Water heater")
  expect feeder(tab) == "Heater switch" and not tab.is_visible(rewired_box)
  tab.type("Circuit", "2 · Kitchen outlets")
  expect feeder(tab) == "The breaker" and not tab.is_checked(rewired_box)
  tab.click("Save")
  expect title(tab) == "Circuit 2 · Kitchen outlets"
  expect not entries(tab).any(it => it.starts_with("Rewired"))
  expect reasons(tab) == ["Water heater was under water, and is still connected."]
}

test "the box for a new feeder and the box for a move each keep their own answer" {
  tab = open_circuit("Lights")
  correct(tab, "Bedroom light")
  tab.type("Fed from", "The breaker")
  tab.click(rewired_box)
  tab.type("Circuit", "2 · Kitchen outlets")
  expect tab.is_checked(rewired_box)
  tab.type("Circuit", "1 · Lights")
  tab.type("Fed from", "Kitchen light")
  expect not tab.is_checked(rewired_box)
  tab.click("Save")
  expect at_depth(tab, 2) == ["Bedroom light"] and tab.is_visible("Ready for power")
}

test "a move that's taken back leaves a plain correction, with all that was typed" {
  tab = open_circuit("Living room outlets")
  correct(tab, "Wall light")
  tab.type("Lowest point in cm", "40")
  tab.type(name_field, "Floor lamp")
  for circuit in ["1 · Lights", "3 · Living room outlets"] { tab.type("Circuit", circuit) }
  tab.click("Save")
  expect title(tab) == "Circuit 3 · Living room outlets"
  expect at_depth(tab, 1) == ["Sofa outlet"] and at_depth(tab, 2) == ["Floor lamp"]
  expect tab.texts(css(".part small"))[2] == "Living room, 40 cm up"
  expect standings(tab)[2] == "Submerged" and not tab.is_visible("Undo")
  expect entries(tab) == ["Insulation resistance: 0.12 MΩ", "Ground continuity: 0.56 Ω"]
}

test "a house with one circuit doesn't show the choice" {
  tab = open_house(cottage(0), "circuits")
  correct(tab, "Part 11")
  expect tab.count(css("dialog select")) == 3 and not tab.has_text(css("dialog"), "Circuit")
}

test "a dry part that's moved to a dry feeder leaves the affected list" {
  tab = open_circuit("Living room outlets")
  begin_move(tab, "Wall light", "1 · Lights", feeder: "Hall ceiling box")
  save_as_correction(tab)
  expect title(tab) == "Circuit 1 · Lights" and tab.is_visible("Ready for power")
  expect tab.is_visible("Moved Wall light from circuit 3 to circuit 1")
  expect standings(tab) == ["Dry", "Dry", "Dry", "Dry", "Dry"]
  expect at_depth(tab, 1) == ["Kitchen light", "Bedroom switch", "Wall light"]
  choose_circuit(tab, "Living room outlets")
  expect parts(tab) == ["TV outlet", "Sofa outlet"] and tab.count(css("dialog")) == 0
  tab.click("Flood")
  expect tab.has_text(css(".affected"), "Sofa outlet")
  expect not tab.has_text(css(".affected"), "Wall light")
}

test "a flooded part takes what it feeds, but not the readings, and Undo puts it all back" {
  tab = open_circuit("Living room outlets")
  begin_move(tab, "Sofa outlet", "1 · Lights")
  save_as_correction(tab)
  expect at_depth(tab, 0) == ["Hall ceiling box", "Sofa outlet"]
  expect at_depth(tab, 1) == ["Kitchen light", "Bedroom switch", "Wall light"]
  expect reasons(tab) == [
    "Sofa outlet was under water, and is still connected.",
    "Wall light is fed through a submerged part, and needs a check.",
  ]

  other = open_tab("/houses/example/labels")
  expect other.texts(css(".breaker-number")) == ["1", "3", "4", "6"]
  choose_circuit(other, "Living room outlets")
  expect parts(other) == ["TV outlet"]
  expect entries(other) == ["Insulation resistance: 0.12 MΩ", "Ground continuity: 0.56 Ω"]

  tab.click("Undo")
  expect parts(tab).size == 4 and tab.is_visible("Ready for power")
  expect at_depth(other, 1) == ["Sofa outlet"] and at_depth(other, 2) == ["Wall light"]
}

test "rewired parts bring their work, and their new circuit needs new tests" {
  tab = open_circuit("Water heater")
  for name in ["Water heater", "Heater switch"] { tab.click("Mark replaced: {name}") }
  begin_move(tab, "Heater switch", "1 · Lights")
  tab.click("Save")
  expect standings(tab)[4..] == ["Replaced", "Replaced"]
  expect entries(tab)[..3]
    == ["Rewired: Heater switch", "Replaced: Heater switch", "Replaced: Water heater"]
  expect breakers(tab) == "Off, Ready, Off, Off, Ready, Off"
  pass_tests(tab, continuity: "0.2")
  expect breakers(tab) == "Ready, Ready, Off, Off, Ready, Off"
  choose_circuit(tab, "Water heater")
  expect parts(tab) == [] and reasons(tab)[0] == "No wiring has been recorded."
}

test "a name that's taken gets a number, a new height is saved too, and a backup has both" {
  set_time_limit(120s)
  tab = open_circuit("Water heater")
  tab.click("Add a part")
  tab.type("Fed from", "The breaker")
  tab.type("Room", "Bedroom")
  tab.type("Lowest point in cm", "40")
  tab.type(name_field, "TV outlet")
  tab.click("Add")
  tab.click("Close")
  begin_move(tab, "TV outlet", "3 · Living room outlets", feeder: "Sofa outlet")
  tab.type("Lowest point in cm", "45")
  save_as_correction(tab)
  expect tab.is_visible("Moved TV outlet 2 from circuit 6 to circuit 3")

  tab.click("All houses")
  tab.click("Save a backup")
  phone = open_tab("/", browser: "phone")
  load_backup(phone, tab.downloads()[0].body)
  for device in [tab, phone] {
    device.click("14 Ferry Lane (example)")
    choose_circuit(device, "Living room outlets")
    expect parts(device) == ["TV outlet", "Sofa outlet", "Wall light", "TV outlet 2"]
    expect standings(device) == ["Dry", "Submerged", "Needs a check", "Needs a check"]
    expect device.texts(css(".part small"))[3] == "Bedroom, 45 cm up"
  }
}

test "a disconnected part stays so in a correction, and is connected by a rewiring" {
  tab = open_circuit("Water heater")
  tab.click("Mark disconnected: Heater switch")
  begin_move(tab, "Heater switch", "3 · Living room outlets")
  save_as_correction(tab)
  expect standings(tab)[3..] == ["Disconnected", "Disconnected"]
  tab.click("Undo")
  choose_circuit(tab, "Water heater")
  begin_move(tab, "Heater switch", "3 · Living room outlets")
  tab.click("Save")
  expect standings(tab)[3..] == ["Submerged", "Submerged"]
}

test "a part is cut off by its new feeder, and not by its old one" {
  tab = open_circuit("Lights")
  begin_move(tab, "Kitchen light", "5 · Porch and cellar", feeder: "Cellar junction")
  save_as_correction(tab)
  expect standings(tab) == ["Dry", "Disconnected", "Disconnected", "Disconnected"]
  begin_move(tab, "Freezer outlet", "1 · Lights")
  save_as_correction(tab)
  expect reasons(tab) == ["Freezer outlet was under water, and is still connected."]
}

test "moving a repaired part away doesn't make its old circuit ready, unless that's struck out" {
  tab = open_circuit("Lights")
  replace_part(tab, "Kitchen light")
  begin_move(tab, "Kitchen light", "2 · Kitchen outlets")
  save_as_correction(tab)
  tab.reload()
  expect breakers(tab) == "Off, Off, Off, Off, Ready, Off"
  choose_circuit(tab, "Lights")
  expect reasons(tab)[0] == "Insulation resistance hasn't been measured since the latest repair."
  tab.click("Strike out Repaired, then moved away: Kitchen light")
  tab.click("Strike it out")
  expect breakers(tab) == "Ready, Off, Off, Off, Ready, Off"
}

test "a repaired part that's moved away and back needs a new request, whatever is struck out" {
  set_time_limit(120s)
  tab = open_example("Request")
  issue_request(tab)
  choose_circuit(tab, "Kitchen outlets")
  begin_move(tab, "Dishwasher outlet", "4 · Upstairs outlets")
  save_as_correction(tab)
  begin_move(tab, "Dishwasher outlet", "2 · Kitchen outlets", feeder: "Kitchen junction")
  save_as_correction(tab)
  tab.click("Strike out Repaired, then moved away: Dishwasher outlet")
  tab.click("Strike it out")
  expect breakers(tab) == "Requested, Ready, Off, Off, Requested, Off"
  expect changes(tab) == [
    "Circuit 2 · Kitchen outlets is no longer covered. Its repairs have changed since request 1.",
  ]
  issue_request(tab)
  expect breakers(tab) == "Requested, Requested, Off, Off, Requested, Off"
}

test "a rewiring between live circuits says to switch both off, and Undo takes back the whole save" {
  set_time_limit(120s)
  tab = first_stage()
  begin_move(tab, "Kitchen light", "2 · Kitchen outlets")
  tab.type("Lowest point in cm", "200")
  tab.click("Save")
  expect breakers(tab) == "Switch off now, Switch off now, Off, Off, Live, Off"
  tab.click("Undo")
  expect breakers(tab) == "Live, Live, Off, Off, Live, Off"
  expect tab.texts(css(".part small"))[1] == "Kitchen, 215 cm up"
}
