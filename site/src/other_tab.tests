// Forms and questions that are left open while another tab changes the house.
import test_tabs { BrowserTab, css, open_tab, wait }
import ./example
import ./rules/fixtures { minute, signed_cottage }
import ./steps {
  add_circuit, add_room, at_depth, begin_move, breakers, choose_circuit, correct, enter_water,
  entries, name_field, open_circuit, open_example, open_house, open_part, parts, pass_tests,
  reasons, remove_circuit, request_head, rewired_box, save_as_correction, standings, title,
}

with test_tabs

const file = "houses/test"

fn open_on(circuit: Str) -> BrowserTab {
  tab = open_house(example.house(minute(0)), "circuits")
  choose_circuit(tab, circuit)
  tab
}

fn stored(tab: BrowserTab) -> List<u8> { tab.stored_file(file)?.body else panic("it's saved") }

// Takes steps in another tab. A tab that's asleep hears only how they ended.
fn meanwhile(tab: BrowserTab, is_asleep: Bool, steps: fn(BrowserTab)) {
  other = open_tab("/houses/test/circuits", browser: if is_asleep { "apart" } else { "tab" })
  if is_asleep {
    other.store_file(file, stored(tab))
    other.reload()
  }

  steps(other)
  if is_asleep { tab.store_file(file, stored(other)) }
  other.close()
}

fn move(tab: BrowserTab, part: Str, from: Str, to: Str) {
  choose_circuit(tab, from)
  begin_move(tab, part, to)
  save_as_correction(tab)
}

fn replace_bedroom_light(tab: BrowserTab, part: Str) {
  move(tab, "Bedroom light", "Lights", "4 · Upstairs outlets")
  move(tab, part, "Porch and cellar", "1 · Lights")
}

fn replace_water_heater(tab: BrowserTab) {
  choose_circuit(tab, "Water heater")
  remove_circuit(tab)
  add_circuit(tab, "Garage")
}

fn add_part(tab: BrowserTab, height: Str) {
  tab.click("Add a part")
  tab.type("Lowest point in cm", height)
  tab.click("Add")
}

fn expect_refusal(tab: BrowserTab) {
  tab.click("Save")
  expect tab.is_visible("That's no longer on the form.")
}

fn open_dialogs(tab: BrowserTab) -> List<Text> { tab.texts(css("dialog h2")) }

// Presses a button if it's still offered, and expects that to change nothing.
fn expect_no_change(tab: BrowserTab, button: Str) {
  before = stored(tab)
  if tab.is_visible(button) { tab.click(button) }
  expect stored(tab).utf8() == before.utf8()
}

test "a form that's open on a part closes if another tab removes that part" {
  tab = open_circuit("Living room outlets")
  other = open_tab("/houses/example/circuits?circuit=3")
  open_part(tab, "Wall light")
  correct(other, "Wall light")
  other.click("Remove")
  other.click("Remove it")
  expect tab.count(css("dialog")) == 0 and tab.count(css(".part")) == 2
}

test "a part that another tab works on while the question is open isn't removed" {
  tab = open_circuit("Living room outlets")
  other = open_tab("/houses/example/circuits?circuit=3")
  correct(tab, "Sofa outlet")
  tab.click("Remove")
  other.click("Mark replaced: Sofa outlet")
  tab.click("Remove it")
  expect tab.is_visible("Work is recorded on this part. If it was taken out, mark it disconnected.")
  expect standings(other) == ["Dry", "Replaced", "Needs a check"]
}

test "renaming a part keeps the lower height that another tab has just given it" {
  tab = open_circuit("Lights")
  other = open_tab("/houses/example/circuits?circuit=1")
  correct(tab, "Kitchen light")
  tab.type(name_field, "Plinth light")
  correct(other, "Kitchen light")
  other.type("Lowest point in cm", "10")
  other.click("Save")
  tab.click("Save")
  expect reasons(tab) == ["Plinth light was under water, and is still connected."]
}

test "a yes to removing a part that has moved away doesn't remove the one that came next" {
  set_time_limit(120s)
  tab = open_on("Lights")
  correct(tab, "Bedroom light")
  tab.click("Remove")
  meanwhile(tab, each(false, true), other => replace_bedroom_light(other, "Freezer outlet"))
  expect open_dialogs(tab).all(it => it == "Remove Bedroom light from the form?")
  expect_no_change(tab, "Remove it")
  expect parts(tab)[3] == "Freezer outlet" and standings(tab)[3] == "Submerged"
  expect breakers(tab) == "Off, Ready, Off, Off, Ready, Off"
}

test "a height for a part that has moved away doesn't go to the one that came next" {
  set_time_limit(120s)
  tab = open_on("Lights")
  correct(tab, "Bedroom light")
  tab.type("Lowest point in cm", "220")
  meanwhile(tab, each(true, false), other => replace_bedroom_light(other, "Freezer outlet"))
  expect_no_change(tab, "Save")
  expect tab.texts(css(".part small"))[3] == "Cellar, 60 cm up"
  expect breakers(tab) == "Off, Ready, Off, Off, Ready, Off"
  choose_circuit(tab, "Upstairs outlets")
  expect tab.texts(css(".part small"))[3] == "Bedroom, 215 cm up"
}

test "a move to a circuit that another tab has removed is refused, even if one has taken its place" {
  set_time_limit(120s)
  tab = open_circuit("Living room outlets")
  begin_move(tab, "Wall light", "6 · Water heater")
  tab.type("Lowest point in cm", "180")
  tab.hide()
  other = open_tab("/houses/example/circuits?circuit=6")
  remove_circuit(other)
  if each(false, true) { add_circuit(other, "Water heater") }

  tab.show()
  expect_refusal(tab)
  choose_circuit(other, "Living room outlets")
  expect at_depth(other, 1) == ["Sofa outlet"] and at_depth(other, 2) == ["Wall light"]
  expect other.texts(css(".part small"))[2] == "Living room, 175 cm up" and entries(other).size == 2

  tab.type("Circuit", "1 · Lights")
  tab.click("Save")
  expect title(tab) == "Circuit 1 · Lights" and parts(other) == ["TV outlet", "Sofa outlet"]
}

test "a move is refused if another tab has removed the only other circuit" {
  tab = open_house(signed_cottage(), "circuits")
  begin_move(tab, "Part 13", "2 · Outlets")
  other = open_tab("/houses/test/circuits?circuit=2")
  remove_circuit(other)
  expect_refusal(tab)
  expect at_depth(other, 1) == ["Part 11", "Part 13"]
}

test "a move to a feeder that another tab has moved away is refused, whatever comes in its place" {
  set_time_limit(120s)
  tab = open_circuit("Living room outlets")
  begin_move(tab, "Wall light", "6 · Water heater", feeder: "Water heater")
  other = open_tab("/houses/example/circuits?circuit=6")
  begin_move(other, "Water heater", "1 · Lights")
  other.click("Save")
  if each(false, true) {
    begin_move(other, "Kitchen light", "6 · Water heater")
    other.click("Save")
  }

  expect_refusal(tab)
  expect at_depth(tab, 2) == ["Wall light"]
  tab.type("Fed from", "Heater switch")
  tab.click("Save")
  expect title(tab) == "Circuit 6 · Water heater" and at_depth(tab, 1) == ["Wall light"]
}

test "a move keeps its chosen feeder, and takes along what another tab has just done to the part" {
  tab = open_circuit("Lights")
  begin_move(tab, "Bedroom switch", "3 · Living room outlets")
  other = open_tab("/houses/example/circuits?circuit=1")
  correct(other, "Bedroom switch")
  other.type("Fed from", "Kitchen light")
  other.click("Save")
  save_as_correction(tab)
  expect at_depth(tab, 0) == ["TV outlet", "Bedroom switch"]
  expect entries(tab)[0] == "Rewired: Bedroom switch"
}

// Hall ceiling box and TV outlet have the same id, each on its own circuit.
test "a move keeps a feeder whose id is that of the one that another tab has just replaced" {
  tab = open_circuit("Lights")
  begin_move(tab, "Bedroom switch", "3 · Living room outlets", feeder: "TV outlet")
  other = open_tab("/houses/example/circuits?circuit=1")
  correct(other, "Bedroom switch")
  other.type("Fed from", "Kitchen light")
  other.click("Save")
  save_as_correction(tab)
  expect at_depth(tab, 1) == ["Sofa outlet", "Bedroom switch"]
}

test "a correction keeps the feeder that another tab has just given the part, and isn't a repair" {
  set_time_limit(120s)
  tab = open_circuit("Lights")
  correct(tab, "Bedroom switch")
  if each(false, true) {
    for circuit in ["3 · Living room outlets", "1 · Lights"] { tab.type("Circuit", circuit) }
  }

  tab.type("Lowest point in cm", "110")
  other = open_tab("/houses/example/circuits?circuit=1")
  correct(other, "Bedroom switch")
  other.type("Fed from", "Kitchen light")
  save_as_correction(other)
  expect not tab.is_visible(rewired_box)
  tab.click("Save")
  expect at_depth(tab, 2) == ["Bedroom switch"] and tab.is_visible("Ready for power")
}

test "a part that two tabs are moving is moved once" {
  tab = open_circuit("Living room outlets")
  other = open_tab("/houses/example/circuits?circuit=3")
  begin_move(tab, "Wall light", "1 · Lights")
  begin_move(other, "Wall light", "6 · Water heater")
  other.click("Save")
  expect tab.count(css("dialog")) == 0 and parts(tab) == ["TV outlet", "Sofa outlet"]
  expect parts(other) == ["Heater switch", "Water heater", "Wall light"]
}

test "a move whose feeder was replaced while the tab slept is refused" {
  set_time_limit(120s)
  tab = open_on("Living room outlets")
  begin_move(tab, "Sofa outlet", "1 · Lights", feeder: "Bedroom light")
  tab.click(rewired_box)
  meanwhile(tab, true, other => replace_bedroom_light(other, "Cellar junction"))
  expect_no_change(tab, "Save")
  expect tab.is_visible("That's no longer on the form.")
  expect standings(tab) == ["Dry", "Submerged", "Needs a check"]
}

test "a move whose circuit was replaced while the tab slept is refused" {
  set_time_limit(120s)
  tab = open_on("Living room outlets")
  begin_move(tab, "Wall light", "6 · Water heater")
  tab.click(rewired_box)
  meanwhile(tab, true, other => replace_water_heater(other))
  expect_no_change(tab, "Save")
  expect tab.is_visible("That's no longer on the form.")
  expect parts(tab) == ["TV outlet", "Sofa outlet", "Wall light"]
}

test "a part that's added after a move was undone doesn't open its form" {
  set_time_limit(120s)
  tab = open_on("Living room outlets")
  move(tab, "Wall light", "Living room outlets", "1 · Lights")
  correct(tab, "Wall light")
  tab.click("Undo")
  add_part(tab, "200")
  expect open_dialogs(tab) == ["Add a part"]
}

test "a part that's put back doesn't open its form again" {
  set_time_limit(120s)
  tab = open_on("Lights")
  open_part(tab, "Bedroom light")
  expect open_dialogs(tab) == ["Bedroom light"]
  meanwhile(tab, false, other => {
    move(other, "Bedroom light", "Lights", "4 · Upstairs outlets")
    other.click("Undo")
  })

  expect standings(tab).size == 4 and open_dialogs(tab) == []
}

test "a new part keeps its chosen feeder while another tab adds one" {
  set_time_limit(120s)
  tab = open_on("Lights")
  tab.click("Add a part")
  tab.type("Fed from", "Hall ceiling box")
  meanwhile(tab, false, other => add_part(other, "200"))
  tab.type("Lowest point in cm", "30")
  tab.click("Add")
  expect at_depth(tab, 1) == ["Kitchen light", "Bedroom switch", "Bedroom outlet 2"]
}

test "a feeder that has been replaced is refused, for a new part or within a circuit" {
  set_time_limit(120s)
  tab = open_on("Lights")
  button = each("Add", "Save")
  if button == "Add" { tab.click("Add a part") } else { correct(tab, "Kitchen light") }
  tab.type("Fed from", "Bedroom light")
  tab.type("Room", "Hall")
  tab.type("Lowest point in cm", "30")
  meanwhile(tab, each(true, false), other => replace_bedroom_light(other, "Cellar junction"))
  expect_no_change(tab, button)
  expect tab.is_visible("That's no longer on the form.")
  tab.type("Fed from", "The breaker")
  tab.click(button)
  expect standings(tab).count(it => it == "Submerged") == 1
}

test "renaming a circuit keeps it held back, even if another tab has only just done that" {
  tab = open_circuit("Lights")
  other = open_tab("/houses/example/circuits?circuit=1")
  tab.click("Edit the circuit")
  tab.type("Name", "Lamps")
  other.click("Edit the circuit")
  other.click("Keep it off, even if it passes")
  other.click("Save")
  tab.click("Save")
  expect tab.is_visible("Circuit 1 · Lamps")
  expect reasons(tab) == ["The electrician is holding this circuit back."]
  expect tab.texts(css(".breaker .state"))[0] == "Off"
  expect tab.texts(css(".breaker.ready strong")) == ["2", "5"]
}

test "a yes to removing a circuit that has gone doesn't remove the one that came next" {
  set_time_limit(120s)
  tab = open_on("Water heater")
  for button in ["Edit the circuit", "Remove"] { tab.click(button) }
  meanwhile(tab, true, other => replace_water_heater(other))
  expect_no_change(tab, "Remove it")
  expect tab.texts(css(".breaker .name"))[5] == "Garage"
}

test "an id that Undo took back isn't given to the next part" {
  set_time_limit(120s)
  tab = open_on("Water heater")
  other = open_tab("/houses/test/circuits", browser: "apart")
  other.store_file(file, stored(tab))
  other.reload()
  move(other, "Kitchen light", "Lights", "6 · Water heater")
  tab.store_file(file, stored(other))
  correct(tab, "Kitchen light")
  other.click("Undo")
  add_part(other, "30")
  tab.store_file(file, stored(other))
  expect standings(tab).size == 3 and open_dialogs(tab) == []
}

test "a part of an example that was deleted isn't taken for one of the next" {
  set_time_limit(120s)
  tab = open_circuit("Lights")
  add_part(tab, "200")
  tab.click("Close")
  correct(tab, "Bedroom outlet")
  wait(1s)
  other = open_tab("/", browser: "apart")
  other.click("Try the example")
  other.click("Circuits")
  add_part(other, "30")
  tab.store_file("houses/example", other.stored_file("houses/example")?.body)
  expect tab.texts(css(".part small"))[4] == "Bedroom, 30 cm up" and open_dialogs(tab) == []
}

fn remove_room(tab: BrowserTab, name: Str) {
  for button in ["Flood", "Edit {name}", "Remove"] { tab.click(button) }
}

test "renaming a room doesn't lower a flood line that another tab has just raised" {
  tab = open_example("Flood")
  other = open_tab("/houses/example/flood")
  tab.click("Edit Living room")
  tab.type("Name", "Lounge")
  enter_water(other, "Living room", "120")
  tab.click("Save")
  expect tab.value("Water in Lounge") == "120" and tab.is_visible("12 affected, 5 still to resolve")
}

test "a flood line for a room that has gone doesn't lower the one that came next" {
  set_time_limit(120s)
  tab = open_on("Lights")
  tab.click("Flood")
  add_room(tab, "Garage", "20")
  tab.click("Edit Garage")
  tab.type("Water height in cm", "0")
  meanwhile(tab, each(true, false), other => {
    remove_room(other, "Garage")
    add_room(other, "Shed", "90")
  })

  expect_no_change(tab, "Save")
  expect open_dialogs(tab) == [] and tab.value("Water in Shed") == "90"
}

test "a room that's put back doesn't open its form again" {
  set_time_limit(120s)
  tab = open_on("Lights")
  tab.click("Flood")
  add_room(tab, "Garage", "20")
  tab.click("Edit Garage")
  meanwhile(tab, false, other => {
    remove_room(other, "Garage")
    other.click("Undo")
  })

  expect tab.value("Water in Garage") == "20" and open_dialogs(tab) == []
}

test "a yes issues nothing if another tab has changed the house since the question" {
  tab = open_example("Request")
  other = open_tab("/houses/example/circuits?circuit=4")
  tab.click("Issue the request")
  pass_tests(other)
  tab.click("Issue it")
  expect tab.has_text(css("body"), "Nothing was issued") and request_head(tab)[0] == "Preview"
}

test "two tabs that both ask to issue a request issue just one" {
  tab = open_example("Request")
  other = open_tab("/houses/example/request")
  for each in [tab, other] { each.click("Issue the request") }
  tab.click("Issue it")
  other.click("Issue it")
  expect other.has_text(css("body"), "Nothing was issued")
  expect other.texts(css("[role=tab]")) == ["Request 1", "Preview of the next"]
}
