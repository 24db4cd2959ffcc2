// Forms and questions that are left open while another tab changes the house.
import test_tabs { BrowserTab, css, open_tab, wait }
import ./example
import ./rules/fixtures { minute }
import ./steps {
  add_circuit, add_room, at_depth, begin_move, breakers, choose_circuit, correct, open_circuit,
  open_house, open_part, parts, remove_circuit, rewired_box, save_as_correction, standings,
}

with test_tabs

const file = "houses/test"

fn open_on(circuit: Str) -> BrowserTab {
  tab = open_house(example.house(minute(0)), "circuits")
  choose_circuit(tab, circuit)
  tab
}

fn stored(tab: BrowserTab) -> List<u8> { tab.stored_file(file)?.body else panic("it's saved") }

// Takes steps in another tab. A tab that's asleep hears only how they ended.
fn meanwhile(tab: BrowserTab, is_asleep: Bool, steps: fn(BrowserTab)) {
  other = open_tab("/houses/test/circuits", browser: if is_asleep { "apart" } else { "tab" })
  if is_asleep {
    other.store_file(file, stored(tab))
    other.reload()
  }

  steps(other)
  if is_asleep { tab.store_file(file, stored(other)) }
  other.close()
}

fn move(tab: BrowserTab, part: Str, from: Str, to: Str) {
  choose_circuit(tab, from)
  begin_move(tab, part, to)
  save_as_correction(tab)
}

fn replace_bedroom_light(tab: BrowserTab, part: Str) {
  move(tab, "Bedroom light", "Lights", "4 · Upstairs outlets")
  move(tab, part, "Porch and cellar", "1 · Lights")
}

fn replace_water_heater(tab: BrowserTab) {
  choose_circuit(tab, "Water heater")
  remove_circuit(tab)
  add_circuit(tab, "Garage")
}

fn add_part(tab: BrowserTab, height: Str) {
  tab.click("Add a part")
  tab.type("Lowest point in cm", height)
  tab.click("Add")
}

fn open_dialogs(tab: BrowserTab) -> List<Text> { tab.texts(css("dialog h2")) }

// Presses a button if it's still offered, and expects that to change nothing.
fn expect_no_change(tab: BrowserTab, button: Str) {
  before = stored(tab)
  if tab.is_visible(button) { tab.click(button) }
  expect stored(tab).utf8() == before.utf8()
}

test "a yes to removing a part that has moved away doesn't remove the one that came next" {
  set_time_limit(120s)
  tab = open_on("Lights")
  correct(tab, "Bedroom light")
  tab.click("Remove")
  meanwhile(tab, each(false, true), other => replace_bedroom_light(other, "Freezer outlet"))
  expect open_dialogs(tab).all(it => it == "Remove Bedroom light from the form?")
  expect_no_change(tab, "Remove it")
  expect parts(tab)[3] == "Freezer outlet" and standings(tab)[3] == "Submerged"
  expect breakers(tab) == "Off, Ready, Off, Off, Ready, Off"
}

test "a height for a part that has moved away doesn't go to the one that came next" {
  set_time_limit(120s)
  tab = open_on("Lights")
  correct(tab, "Bedroom light")
  tab.type("Lowest point in cm", "220")
  meanwhile(tab, each(true, false), other => replace_bedroom_light(other, "Freezer outlet"))
  expect_no_change(tab, "Save")
  expect tab.texts(css(".part small"))[3] == "Cellar, 60 cm up"
  expect breakers(tab) == "Off, Ready, Off, Off, Ready, Off"
  choose_circuit(tab, "Upstairs outlets")
  expect tab.texts(css(".part small"))[3] == "Bedroom, 215 cm up"
}

test "a move whose feeder was replaced while the tab slept is refused" {
  set_time_limit(120s)
  tab = open_on("Living room outlets")
  begin_move(tab, "Sofa outlet", "1 · Lights", feeder: "Bedroom light")
  tab.click(rewired_box)
  meanwhile(tab, true, other => replace_bedroom_light(other, "Cellar junction"))
  expect_no_change(tab, "Save")
  expect tab.is_visible("That's no longer on the form.")
  expect standings(tab) == ["Dry", "Submerged", "Needs a check"]
}

test "a move whose circuit was replaced while the tab slept is refused" {
  set_time_limit(120s)
  tab = open_on("Living room outlets")
  begin_move(tab, "Wall light", "6 · Water heater")
  tab.click(rewired_box)
  meanwhile(tab, true, other => replace_water_heater(other))
  expect_no_change(tab, "Save")
  expect tab.is_visible("That's no longer on the form.")
  expect parts(tab) == ["TV outlet", "Sofa outlet", "Wall light"]
}

test "a part that's added after a move was undone doesn't open its form" {
  set_time_limit(120s)
  tab = open_on("Living room outlets")
  move(tab, "Wall light", "Living room outlets", "1 · Lights")
  correct(tab, "Wall light")
  tab.click("Undo")
  add_part(tab, "200")
  expect open_dialogs(tab) == ["Add a part"]
}

test "a part that's put back doesn't open its form again" {
  set_time_limit(120s)
  tab = open_on("Lights")
  open_part(tab, "Bedroom light")
  expect open_dialogs(tab) == ["Bedroom light"]
  meanwhile(tab, false, other => {
    move(other, "Bedroom light", "Lights", "4 · Upstairs outlets")
    other.click("Undo")
  })

  expect standings(tab).size == 4 and open_dialogs(tab) == []
}

test "a new part keeps its chosen feeder while another tab adds one" {
  set_time_limit(120s)
  tab = open_on("Lights")
  tab.click("Add a part")
  tab.type("Fed from", "Hall ceiling box")
  meanwhile(tab, false, other => add_part(other, "200"))
  tab.type("Lowest point in cm", "30")
  tab.click("Add")
  expect at_depth(tab, 1) == ["Kitchen light", "Bedroom switch", "Bedroom outlet 2"]
}

test "a feeder that has been replaced is refused, for a new part or within a circuit" {
  set_time_limit(120s)
  tab = open_on("Lights")
  button = each("Add", "Save")
  if button == "Add" { tab.click("Add a part") } else { correct(tab, "Kitchen light") }
  tab.type("Fed from", "Bedroom light")
  tab.type("Room", "Hall")
  tab.type("Lowest point in cm", "30")
  meanwhile(tab, each(true, false), other => replace_bedroom_light(other, "Cellar junction"))
  expect_no_change(tab, button)
  expect tab.is_visible("That's no longer on the form.")
  tab.type("Fed from", "The breaker")
  tab.click(button)
  expect standings(tab).count(it => it == "Submerged") == 1
}

test "a yes to removing a circuit that has gone doesn't remove the one that came next" {
  set_time_limit(120s)
  tab = open_on("Water heater")
  for button in ["Edit the circuit", "Remove"] { tab.click(button) }
  meanwhile(tab, true, other => replace_water_heater(other))
  expect_no_change(tab, "Remove it")
  expect tab.texts(css(".breaker .name"))[5] == "Garage"
}

test "an id that Undo took back isn't given to the next part" {
  set_time_limit(120s)
  tab = open_on("Water heater")
  other = open_tab("/houses/test/circuits", browser: "apart")
  other.store_file(file, stored(tab))
  other.reload()
  move(other, "Kitchen light", "Lights", "6 · Water heater")
  tab.store_file(file, stored(other))
  correct(tab, "Kitchen light")
  other.click("Undo")
  add_part(other, "30")
  tab.store_file(file, stored(other))
  expect standings(tab).size == 3 and open_dialogs(tab) == []
}

test "a part of an example that was deleted isn't taken for one of the next" {
  set_time_limit(120s)
  tab = open_circuit("Lights")
  add_part(tab, "200")
  tab.click("Close")
  correct(tab, "Bedroom outlet")
  wait(1s)
  other = open_tab("/", browser: "apart")
  other.click("Try the example")
  other.click("Circuits")
  add_part(other, "30")
  tab.store_file("houses/example", other.stored_file("houses/example")?.body)
  expect tab.texts(css(".part small"))[4] == "Bedroom, 30 cm up" and open_dialogs(tab) == []
}

fn remove_room(tab: BrowserTab, name: Str) {
  for button in ["Flood", "Edit {name}", "Remove"] { tab.click(button) }
}

test "a flood line for a room that has gone doesn't lower the one that came next" {
  set_time_limit(120s)
  tab = open_on("Lights")
  tab.click("Flood")
  add_room(tab, "Garage", "20")
  tab.click("Edit Garage")
  tab.type("Water height in cm", "0")
  meanwhile(tab, each(true, false), other => {
    remove_room(other, "Garage")
    add_room(other, "Shed", "90")
  })

  expect_no_change(tab, "Save")
  expect open_dialogs(tab) == [] and tab.value("Water in Shed") == "90"
}

test "a room that's put back doesn't open its form again" {
  set_time_limit(120s)
  tab = open_on("Lights")
  tab.click("Flood")
  add_room(tab, "Garage", "20")
  tab.click("Edit Garage")
  meanwhile(tab, false, other => {
    remove_room(other, "Garage")
    other.click("Undo")
  })

  expect tab.value("Water in Garage") == "20" and open_dialogs(tab) == []
}
