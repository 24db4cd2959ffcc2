import test_tabs { BrowserTab, css, open_tab, wait }
import ./rules/fixtures
import ./steps {
  add_circuit, breakers, changes, choose_circuit, enter_detail, enter_water, first_stage,
  has_signature_lines, issue_request, load_backup, open_example, open_house, pass_tests,
  record_work, remove_circuit, renumber, request_head,
}

with test_tabs

fn warnings(tab: BrowserTab) -> List<Text> {
  tab.texts(css(".switch-off-now, .to-switch-off li > span"))
}

// Returns the house's count of live circuits and its badges, from the list of houses.
fn listed(tab: BrowserTab) -> List<Text> {
  tab.click("All houses")
  found = tab.texts(css("td:nth-child(5), td .badge"))
  tab.click("14 Ferry Lane (example)")
  found
}

test "every screen says to switch off a live circuit that was flooded, until that's corrected" {
  set_time_limit(120s)
  tab = first_stage()
  tab.click("Flood")
  enter_water(tab, "Kitchen", "110")
  for step in ["Job", "Flood", "Circuits", "Request", "Labels"] {
    tab.click(step)
    expect warnings(tab) == [
      "Switch off now: circuit 2",
      "Circuit 2 · Kitchen outlets: Counter outlet was under water, and is still connected.",
    ]
  }

  expect tab.texts(css(".breaker-number")) == ["2", "3", "4", "6"]
  expect listed(tab) == ["3", "Switch off now", "Out of date", "Partial reconnection"]
  expect breakers(tab) == "Live, Switch off now, Off, Off, Live, Off"
  tab.click("Request")
  expect tab.is_disabled("Issue the request")
  expect tab.texts(css(".obstacle"))
    == ["This can't be issued while a circuit has to be switched off."]
  expect tab.texts(css(".already-on td:first-child strong"))
    == ["1 · Lights", "5 · Porch and cellar"]
  tab.click("Request 1")
  tab.set_printing(true)
  expect request_head(tab)[0] == "Out of date"
  tab.set_printing(false)

  tab.click("Flood")
  enter_water(tab, "Kitchen", "62")
  for step in ["Job", "Flood", "Circuits", "Labels", "Request"] {
    tab.click(step)
    expect warnings(tab) == [] and tab.count(css(".out-of-date, .mark")) == 0
  }

  expect listed(tab) == ["3", "Partial reconnection"]
  expect breakers(tab) == "Live, Live, Off, Off, Live, Off"
}

test "a live circuit that's repaired has to go off and be asked for again, even once it passes" {
  set_time_limit(120s)
  tab = first_stage()
  choose_circuit(tab, "Porch and cellar")
  record_work(tab, "Cellar junction", "Replaced it, and connected it again")
  tab.click("Mark replaced: Freezer outlet")
  pass_tests(tab, continuity: "0.2")
  expect tab.texts(css(".outcome, .verdict h3")) == ["Switch off now", "Passes", "Passes"]
  expect warnings(tab)[1]
    == "Circuit 5 · Porch and cellar: Its repairs have changed since request 1."
  tab.click("Mark switched off")
  expect breakers(tab) == "Live, Live, Off, Off, Ready, Off" and warnings(tab) == []
  choose_circuit(tab, "Porch and cellar")
  expect not tab.is_visible("Mark switched on") and not tab.is_visible("Mark all switched on")
  issue_request(tab)
  expect request_head(tab)[2..] == [
    "Please restore the supply to circuit 5. The supply to circuits 1 and 2 is already on. Keep circuits 3, 4, and 6 off.",
    "This replaces request 1, of Mar 1, 2027, 9:00 AM.",
    "No label comes off.",
  ]
  choose_circuit(tab, "Porch and cellar")
  tab.click("Mark switched on")
  expect breakers(tab) == "Live, Live, Off, Off, Live, Off"
}

test "a live circuit that's given another number has to be switched off" {
  tab = first_stage()
  renumber(tab, 7)
  expect warnings(tab)
    == ["Switch off now: circuit 7", "Circuit 7 · Lights: It was circuit 1 on request 1."]
}

test "once a flooded panel's circuits are off, one request for nothing replaces the last" {
  set_time_limit(120s)
  tab = first_stage()
  tab.click("Flood")
  enter_water(tab, "Hall", "150")
  expect warnings(tab)[..2] == [
    "Switch off now: circuits 1, 2, and 5",
    "Circuit 1 · Lights: The panel was under water, and hasn't been replaced.",
  ]
  for number in [1, 2, 5] {
    wait(1s)
    tab.click("Mark switched off: circuit {number}")
  }

  expect listed(tab) == ["0", "Out of date", "No circuit is ready"]
  issue_request(tab)
  expect request_head(tab) == [
    "Not ready for reconnection",
    "Request 2, issued Mar 1, 2027, 9:00 AM",
    "No circuit is ready, so the supply must stay off.",
    "This replaces request 1, of Mar 1, 2027, 9:00 AM.",
    "No label comes off.",
  ]
  expect tab.count(css(".off-circuit")) == 6 and has_signature_lines(tab)
  expect tab.is_enabled("Print the request")
  tab.click("Preview of the next")
  expect tab.is_disabled("Issue the request") and listed(tab) == ["0", "No circuit is ready"]
}

test "a request that has lost a circuit names it, and is replaced by one that asks for nothing" {
  set_time_limit(120s)
  tab = first_stage()
  choose_circuit(tab, "Water heater")
  remove_circuit(tab)
  tab.click("Request")
  expect tab.texts(css(".out-of-date li")) == ["Circuit 6 · Water heater has been removed."]
  issue_request(tab)
  expect request_head(tab)[2]
    == "No more circuits are to be restored. The supply to circuits 1, 2, and 5 is already on. Keep circuits 3 and 4 off."
  expect breakers(tab) == "Live, Live, Off, Off, Live"
}

test "undoing a switching off that was a slip brings the warning back" {
  tab = first_stage()
  tab.click("Flood")
  enter_water(tab, "Kitchen", "110")
  tab.click("Mark switched off: circuit 2")
  expect warnings(tab) == []
  tab.click("Undo")
  expect warnings(tab)[0] == "Switch off now: circuit 2"
}

test "another tab's correction raises the warning, which fits a phone and stays in sight" {
  set_time_limit(120s)
  tab = first_stage()
  tab.resize(360, 740)
  enter_water(open_tab("/houses/example/flood"), "Hall", "150")
  for step in ["Job", "Flood", "Circuits", "Request", "Labels"] {
    tab.click(step)
    tab.scroll_by(css("html"), 0.0, 600.0)
    expect 0.0 < tab.bounding_box(css(".switch-off-now")).y < 200.0
    expect not tab.overflows_horizontally(css("html"))
  }
}

fn particulars(tab: BrowserTab) -> List<Text> { tab.texts(css(".paper dd")) }

// Expects request 1 to be marked and still to cover its circuits, and replaces it.
fn replace_first_request(tab: BrowserTab, as_issued: [Text]) {
  tab.click("Request 1")
  tab.set_printing(true)
  expect request_head(tab)[0] == "Out of date" and particulars(tab) == as_issued
  tab.set_printing(false)
  expect breakers(tab).split_text(", ").filter(it => it != "Off") == ["Live", "Live", "Live"]
  expect warnings(tab) == []
  issue_request(tab)
  expect tab.count(css(".out-of-date, .mark")) == 0
  expect tab.texts(css(".already-on td:first-child strong"))
    == ["1 · Lights", "2 · Kitchen outlets", "5 · Porch and cellar"]
}

test "a request whose address, meter or names have been corrected is marked, and can be replaced" {
  set_time_limit(120s)
  (field, typed, warning) = each(
    (
      "Address",
      "41 Ferry Lane",
      "The address has changed. Request 1 says “14 Ferry Lane (example)”.",
    ),
    ("Meter number", "K99", "The meter number has changed. Request 1 says “K21 448 093”."),
    ("Electrician", "Sam Reyes", "The electrician has changed. Request 1 says “Dana Okafor”."),
    ("License number", "E-1", "The license number has changed. Request 1 says “E-20417”."),
    ("Inspector", "Ida Berg", "The inspector has changed. Request 1 says “M. Lindqvist”."),
  )

  tab = first_stage()
  tab.click("Request")
  as_issued = particulars(tab)
  enter_detail(tab, field, typed)
  expect changes(tab) == ["{warning}"]
  replace_first_request(tab, as_issued)
  expect particulars(tab).has("{typed}")
}

test "a request that keeps a circuit off by its old number is marked, and can be replaced" {
  set_time_limit(120s)
  tab = first_stage()
  tab.click("Request")
  as_issued = particulars(tab)
  choose_circuit(tab, "Living room outlets")
  renumber(tab, 7)
  expect changes(tab)
    == ["Circuit 7 · Living room outlets has been renumbered. Request 1 keeps it off as circuit 3."]
  replace_first_request(tab, as_issued)
  expect request_head(tab)[2].ends_with("Keep circuits 4, 6, and 7 off.")
}

test "the warning lists details, and then circuits that are uncovered, added, removed and renumbered" {
  set_time_limit(120s)
  tab = open_example("Request")
  issue_request(tab)
  choose_circuit(tab, "Living room outlets")
  renumber(tab, 7)
  choose_circuit(tab, "Water heater")
  remove_circuit(tab)
  add_circuit(tab, "Garage", number: 8)
  choose_circuit(tab, "Lights")
  tab.type("New Insulation resistance", "0.1")
  tab.click("Record readings")
  enter_detail(tab, "Inspector", "Ida Berg")
  enter_detail(tab, "Address", "41 Ferry Lane")
  expect changes(tab) == [
    "The address has changed. Request 1 says “14 Ferry Lane (example)”.",
    "The inspector has changed. Request 1 says “M. Lindqvist”.",
    "Circuit 1 · Lights is no longer covered. Insulation resistance is 0.1 MΩ, and must be at least 1 MΩ.",
    "Circuit 8 · Garage has been added.",
    "Circuit 6 · Water heater has been removed.",
    "Circuit 7 · Living room outlets has been renumbered. Request 1 keeps it off as circuit 3.",
  ]
  expect breakers(tab) == "Off, Requested, Off, Requested, Off, Off"
}

test "the mark goes when the meter number is put back, and a backup's ending doesn't bring it" {
  set_time_limit(120s)
  tab = open_example("Request")
  issue_request(tab)
  enter_detail(tab, "Meter number", "K99")
  expect listed(tab) == ["0", "Out of date", "Partial reconnection"]
  tab.click("Circuits")
  tab.click("Mark all switched on")
  expect breakers(tab) == "Live, Live, Off, Off, Live, Off"
  enter_detail(tab, "Meter number", "K21 448 093")
  expect changes(tab) == [] and tab.count(css(".mark")) == 0

  tab.click("All houses")
  tab.click("Save a backup")
  tab.click("14 Ferry Lane (example)")
  choose_circuit(tab, "Lights")
  tab.click("Mark switched off")
  tab.click("All houses")
  load_backup(tab, tab.downloads()[0].body)
  tab.click("14 Ferry Lane (example) (from a backup)")
  expect changes(tab) == []
    and request_head(tab)[..2]
      == ["Request for partial reconnection", "Request 1, issued Mar 1, 2027, 9:00 AM"]
}

test "a request that was saved with no meter number is marked once there is one" {
  var home = fixtures.signed_cottage()
  fixtures.issue(edit home)
  home.meter = "K21"
  expect changes(open_house(home, "job"))
    == ["The meter number has changed. Request 1 leaves it blank."]
}
