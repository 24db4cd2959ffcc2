import test_tabs { BrowserTab, css, wait }
import ./steps { open_circuit, open_part, reasons }

with test_tabs

const retest = "Insulation resistance hasn't been measured since the latest repair."

fn record_on_junction(tab: BrowserTab, choice: Str, typed: Str = "") {
  open_part(tab, "Cellar junction")
  tab.click(choice)
  tab.type("Done at", typed)
  tab.click("Record it")
}

fn retest_porch(tab: BrowserTab) {
  tab.type("New Insulation resistance", "200")
  tab.type("New Ground continuity", "0.2")
  tab.click("Record readings")
}

test "reconnecting a flooded branch takes its circuit off the ready list" {
  tab = open_circuit("Porch and cellar")
  open_part(tab, "Freezer outlet")
  expect tab.texts(css(".facts"))
    == ["Cellar, 60 cm up · 155 cm under water · Cut off at Cellar junction"]
  tab.click("Cancel")
  open_part(tab, "Cellar junction")
  expect tab.texts(css("fieldset label")) == [
    "Replaced it, and left it disconnected",
    "Replaced it, and connected it again",
    "Connected it again",
  ]
  tab.click("Record it")
  expect tab.count(css(".field-error")) == 1
  tab.click("Connected it again")
  tab.click("Record it")
  expect reasons(tab)[..3] == [
    "Cellar junction was under water, and is still connected.",
    "Freezer outlet was under water, and is still connected.",
    retest,
  ]
}

test "a repair that's entered late outdates only the readings from before it was done" {
  tab = open_circuit("Lights")
  open_part(tab, "Kitchen light")
  tab.click("Replaced it")
  tab.type("Done at", "2027-02-27T09:00")
  tab.click("Record it")
  expect tab.is_visible("Ready for power")
  open_part(tab, "Kitchen light")
  tab.click("Replaced it")
  tab.click("Record it")
  expect reasons(tab)[0] == retest
}

test "the verdict's buttons record work, and a double click doesn't reach the next part" {
  tab = open_circuit("Water heater")
  tab.double_click("Mark replaced: Heater switch")
  expect tab.texts(css(".part .badge")) == ["Replaced", "Submerged"]
  tab.click("Mark disconnected: Water heater")
  expect tab.texts(css(".part .badge")) == ["Replaced", "Disconnected"]
  tab.click("Undo")
  expect tab.texts(css(".part .badge")) == ["Replaced", "Submerged"]
}

// A test's clock starts just after nine, UTC.
test "a typed disconnection counts only if its minute began after the reconnection" {
  tab = open_circuit("Porch and cellar")
  open_part(tab, "Cellar junction")
  tab.click("Connected it again")
  tab.click("Record it")
  wait(5m)
  for (typed, standing) in [("09:00", "Submerged"), ("09:01", "Disconnected")] {
    open_part(tab, "Cellar junction")
    tab.click("Disconnected it, with all that it feeds")
    tab.type("Done at", "2027-03-01T{typed}")
    tab.click("Record it")
    expect tab.texts(css(".part .badge")) == ["Dry", standing, standing]
  }
}

test "a reconnection that's typed for before the disconnection is refused, and says what to do" {
  tab = open_circuit("Water heater")
  tab.click("Mark disconnected: Heater switch")
  open_part(tab, "Heater switch")
  tab.click("Connected it again")
  tab.type("Done at", "2027-03-01T08:30")
  tab.click("Record it")
  expect tab.texts(css(".form-error")) == [
    "It's recorded as disconnected after that time. If it's connected now, leave the time blank.",
  ]
  tab.type("Done at", "")
  tab.click("Record it")
  expect tab.texts(css(".part .badge")) == ["Submerged", "Submerged"]
}

test "a new part that's wired in feeds the flooded part beyond it" {
  tab = open_circuit("Porch and cellar")
  record_on_junction(tab, "Replaced it, and connected it again")
  retest_porch(tab)
  expect tab.texts(css(".part .badge")) == ["Dry", "Replaced", "Submerged"]
  expect reasons(tab) == ["Freezer outlet was under water, and is still connected."]
}

test "a new part that's left disconnected still cuts off the flooded part beyond it" {
  tab = open_circuit("Porch and cellar")
  record_on_junction(tab, "Replaced it, and left it disconnected")
  retest_porch(tab)
  expect tab.is_visible("Ready for power")
}

test "if a new part's reconnection is refused, its replacement isn't recorded either" {
  tab = open_circuit("Porch and cellar")
  entries = tab.texts(css(".entry"))
  record_on_junction(tab, "Replaced it, and connected it again", typed: "2027-03-01T06:30")
  expect tab.has_text(css(".form-error"), "It's recorded as disconnected after that time.")
  tab.click("Cancel")
  expect tab.texts(css(".entry")) == entries and tab.is_visible("Ready for power")
}

test "Undo takes back both a replacement and its reconnection" {
  tab = open_circuit("Porch and cellar")
  entries = tab.texts(css(".entry"))
  record_on_junction(tab, "Replaced it, and connected it again")
  expect tab.texts(css(".entry"))
    == ["Reconnected: Cellar junction", "Replaced: Cellar junction"] + entries
  tab.click("Undo")
  expect tab.texts(css(".entry")) == entries and tab.is_visible("Ready for power")
}
