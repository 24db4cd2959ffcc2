import test_tabs { css }
import ./steps {
  at_depth, breakers, choose_circuit, correct, first_stage, name_field, open_circuit, parts,
  pass_tests, reasons, save_as_correction, standings,
}

with test_tabs

test "parts are added one after another, each fed from the last" {
  tab = open_circuit("Lights")
  tab.click("Add a part")
  tab.type("Kind", "Cable low point")
  tab.type("Room", "Kitchen")
  tab.click("Add")
  expect tab.count(css(".field-error")) == 1
  tab.type("Lowest point in cm", "62")
  tab.click("Add")
  expect tab.is_visible("The last one added was Kitchen cable low point.")
  expect tab.value("Lowest point in cm") == ""
  tab.type("Lowest point in cm", "120")
  tab.click("Add")
  tab.click("Close")
  expect standings(tab) == ["Dry", "Dry", "Dry", "Dry", "Submerged", "Needs a check"]
  expect tab.texts(css(".part small"))[4..] == ["Kitchen, 62 cm up", "Kitchen, 120 cm up"]
  expect at_depth(tab, 4) == ["Kitchen outlet"]
}

test "a new part starts on the breaker if the last one is cut off, but can be fed from that" {
  set_time_limit(120s)
  tab = first_stage()
  choose_circuit(tab, "Porch and cellar")
  tab.click("Add a part")
  expect tab.value("Fed from") == ""
  tab.type("Room", "Hall")
  tab.type("Lowest point in cm", "20")
  tab.click("Add")
  tab.type("Fed from", "Freezer outlet")
  tab.type("Lowest point in cm", "20")
  tab.click("Add")
  expect tab.value("Fed from") == ""
  tab.click("Close")
  expect parts(tab)[3..] == ["Hall outlet 2", "Hall outlet"]
  expect standings(tab)[3..] == ["Disconnected", "Submerged"]
  expect tab.texts(css(".switch-off-now")) == ["Switch off now: circuit 5"]
  expect breakers(tab) == "Live, Live, Off, Off, Switch off now, Off"

  choose_circuit(tab, "Lights")
  tab.click("Add a part")
  expect tab.texts(css("option[value=\"{tab.value("Fed from")}\"]"))[0] == "Bedroom light"
}

test "feeding a part from somewhere else is a repair, unless it only corrects the form" {
  tab = open_circuit("Lights")
  correct(tab, "Bedroom switch")
  expect tab.texts(css("label:nth-child(2) option"))
    == ["The breaker", "Hall ceiling box", "Kitchen light"]
  tab.type("Fed from", "The breaker")
  save_as_correction(tab)
  expect tab.is_visible("Ready for power")
  correct(tab, "Bedroom switch")
  tab.type("Fed from", "Kitchen light")
  tab.click("Save")
  expect reasons(tab)[0] == "Insulation resistance hasn't been measured since the latest repair."
}

test "a disconnected part that's fed from somewhere else is connected again" {
  tab = open_circuit("Porch and cellar")
  correct(tab, "Cellar junction")
  tab.type("Fed from", "The breaker")
  tab.click("Save")
  pass_tests(tab)
  expect reasons(tab) == [
    "Cellar junction was under water, and is still connected.",
    "Freezer outlet was under water, and is still connected.",
  ]
}

test "a new feeder connects a disconnected part even on a circuit that has no readings yet" {
  tab = open_circuit("Water heater")
  tab.click("Mark disconnected: Water heater")
  correct(tab, "Water heater")
  tab.type("Fed from", "The breaker")
  tab.click("Save")
  expect standings(tab) == ["Submerged", "Submerged"]
}

test "a part can be removed, unless work is recorded on it" {
  tab = open_circuit("Porch and cellar")
  correct(tab, "Freezer outlet")
  tab.click("Remove")
  tab.click("Remove it")
  expect standings(tab) == ["Dry", "Disconnected"]
  correct(tab, "Cellar junction")
  tab.click("Remove")
  expect tab.is_visible("Work is recorded on this part. If it was taken out, mark it disconnected.")
}

test "a flooded part is removed only after a yes, to a question that names it" {
  tab = open_circuit("Living room outlets")
  tab.type("New Insulation resistance", "200")
  tab.type("New RCD trip time", "25")
  tab.click("Record readings")
  correct(tab, "Sofa outlet")
  tab.click("Remove")
  expect tab.is_visible("Remove Sofa outlet from the form?")
  expect tab.is_visible(
    "Remove is only for a part that was entered by mistake. If it was really taken out, mark it disconnected."
  )
  tab.click("Cancel")
  expect reasons(tab) == [
    "Sofa outlet was under water, and is still connected.",
    "Wall light is fed through a submerged part, and needs a check.",
  ]

  tab.click("Remove")
  tab.click("Remove it")
  expect parts(tab) == ["TV outlet", "Wall light"]
  expect tab.is_visible("Ready for power")
  tab.click("Undo")
  expect standings(tab) == ["Dry", "Submerged", "Needs a check"]
  expect tab.count(css("dialog")) == 0
}

test "a correction changes only what was typed, and a new height is judged at once" {
  tab = open_circuit("Living room outlets")
  correct(tab, "Sofa outlet")
  tab.type(name_field, "Corner outlet")
  tab.click("Save")
  expect tab.texts(css(".part-name, .part small"))[2..4]
    == ["Corner outlet", "Living room, 30 cm up"]
  expect standings(tab) == ["Dry", "Submerged", "Needs a check"]
  correct(tab, "Corner outlet")
  tab.type("Lowest point in cm", "49")
  tab.click("Save")
  expect standings(tab) == ["Dry", "Dry", "Dry"]
}

test "a branch folds and unfolds" {
  tab = open_circuit("Living room outlets")
  tab.click(css("[aria-level=\"2\"] .tree-arrow"))
  expect standings(tab) == ["Dry", "Submerged"]
  tab.click(css("[aria-level=\"2\"] .tree-arrow"))
  expect standings(tab).size == 3
}
