import test_tabs { BrowserTab, css, wait }
import ./steps {
  entries, open_circuit, open_part, pass_tests, reasons, record_work, replace_part, standings,
}

with test_tabs

const retest = "Insulation resistance hasn't been measured since the latest repair."
const wired_in = "Replaced it, and connected it again"

test "reconnecting a flooded branch takes its circuit off the ready list" {
  tab = open_circuit("Porch and cellar")
  open_part(tab, "Freezer outlet")
  expect tab.texts(css(".facts"))
    == ["Cellar, 60 cm up · 155 cm under water · Cut off at Cellar junction"]
  tab.click("Cancel")
  open_part(tab, "Cellar junction")
  expect tab.texts(css("fieldset label")) == [
    "Replaced it, and left it disconnected",
    "Replaced it, and connected it again",
    "Connected it again",
  ]
  tab.click("Record it")
  expect tab.count(css(".field-error")) == 1
  tab.click("Connected it again")
  tab.click("Record it")
  expect reasons(tab)[..3] == [
    "Cellar junction was under water, and is still connected.",
    "Freezer outlet was under water, and is still connected.",
    retest,
  ]
}

test "a repair that's entered late outdates only the readings from before it was done" {
  tab = open_circuit("Lights")
  replace_part(tab, "Kitchen light", typed: "2027-02-27T09:00")
  expect tab.is_visible("Ready for power")
  replace_part(tab, "Kitchen light")
  expect reasons(tab)[0] == retest
}

test "the verdict's buttons record work, and a double click doesn't reach the next part" {
  tab = open_circuit("Water heater")
  tab.double_click("Mark replaced: Heater switch")
  expect standings(tab) == ["Replaced", "Submerged"]
  tab.click("Mark disconnected: Water heater")
  expect standings(tab) == ["Replaced", "Disconnected"]
  tab.click("Undo")
  expect standings(tab) == ["Replaced", "Submerged"]
}

// A test's clock starts just after nine, UTC.
test "a typed disconnection counts only if its minute began after the reconnection" {
  tab = open_circuit("Porch and cellar")
  record_work(tab, "Cellar junction", "Connected it again")
  wait(5m)
  choice = "Disconnected it, with all that it feeds"
  for (typed, standing) in [("09:00", "Submerged"), ("09:01", "Disconnected")] {
    record_work(tab, "Cellar junction", choice, typed: "2027-03-01T{typed}")
    expect standings(tab) == ["Dry", standing, standing]
  }
}

test "a reconnection that's typed for before the disconnection is refused, and says what to do" {
  tab = open_circuit("Water heater")
  tab.click("Mark disconnected: Heater switch")
  record_work(tab, "Heater switch", "Connected it again", typed: "2027-03-01T08:30")
  expect tab.texts(css(".form-error")) == [
    "It's recorded as disconnected after that time. If it's connected now, leave the time blank.",
  ]
  tab.type("Done at", "")
  tab.click("Record it")
  expect standings(tab) == ["Submerged", "Submerged"]
}

test "a new part that's wired in feeds the flooded part beyond it" {
  tab = open_circuit("Porch and cellar")
  record_work(tab, "Cellar junction", wired_in)
  pass_tests(tab, continuity: "0.2")
  expect standings(tab) == ["Dry", "Replaced", "Submerged"]
  expect reasons(tab) == ["Freezer outlet was under water, and is still connected."]
}

test "a new part that's left disconnected still cuts off the flooded part beyond it" {
  tab = open_circuit("Porch and cellar")
  record_work(tab, "Cellar junction", "Replaced it, and left it disconnected")
  pass_tests(tab, continuity: "0.2")
  expect tab.is_visible("Ready for power")
}

test "if a new part's reconnection is refused, its replacement isn't recorded either" {
  tab = open_circuit("Porch and cellar")
  before = entries(tab)
  record_work(tab, "Cellar junction", wired_in, typed: "2027-03-01T06:30")
  expect tab.has_text(css(".form-error"), "It's recorded as disconnected after that time.")
  tab.click("Cancel")
  expect entries(tab) == before and tab.is_visible("Ready for power")
}

test "Undo takes back both a replacement and its reconnection" {
  tab = open_circuit("Porch and cellar")
  before = entries(tab)
  record_work(tab, "Cellar junction", wired_in)
  expect entries(tab) == ["Reconnected: Cellar junction", "Replaced: Cellar junction"] + before
  tab.click("Undo")
  expect entries(tab) == before and tab.is_visible("Ready for power")
}
