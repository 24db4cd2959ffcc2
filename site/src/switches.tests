import test_tabs { css, wait }
import ./steps {
  breakers, choose_circuit, first_stage, issue_request, open_example, pass_tests, replace_part,
  request_head,
}

with test_tabs

test "no circuit can be switched on until a request is issued, and then just those it asks for" {
  tab = open_example("Circuits")
  expect tab.is_visible("It can't be switched on until an issued request covers it.")
  expect not tab.is_visible("Mark switched on") and not tab.is_visible("Mark all switched on")
  issue_request(tab)
  expect breakers(tab) == "Requested, Requested, Off, Off, Requested, Off"
  choose_circuit(tab, "Kitchen outlets")
  tab.click("Mark switched on")
  expect breakers(tab) == "Requested, Live, Off, Off, Requested, Off"
  expect tab.texts(css(".waiting p")) == ["Covered by request 1, and not yet on: circuits 1 and 5."]
  tab.click("Mark all switched on")
  tab.reload()
  expect breakers(tab) == "Live, Live, Off, Off, Live, Off"
}

test "after the first stage there's nothing to ask for, and a live circuit can't be removed" {
  tab = first_stage()
  tab.click("Request")
  expect request_head(tab)[1] == "Request 1, issued Mar 1, 2027, 9:00 AM"
  tab.click("Preview of the next")
  expect tab.is_disabled("Issue the request")
  expect tab.texts(css(".obstacle")) == ["This can't be issued, since it would ask for nothing."]
  tab.click("Circuits")
  tab.click("Edit the circuit")
  tab.click("Remove")
  expect tab.has_text(css("body"), "This circuit is live, so it can't be removed.")
  expect not tab.is_visible("Remove it") and tab.count(css(".breaker")) == 6
}

test "Undo takes back a switching, on or off" {
  tab = first_stage()
  tab.click("Undo")
  expect breakers(tab) == "Requested, Requested, Off, Off, Requested, Off"
  tab.click("Mark switched on")
  wait(1s)
  tab.click("Mark switched off")
  tab.click("Undo")
  expect breakers(tab) == "Live, Requested, Off, Off, Requested, Off"
  expect tab.texts(css(".switching .entry")) == ["Switched on"]
}

test "a circuit goes off and on again under one request, and its history keeps each switching" {
  tab = first_stage()
  wait(5m)
  tab.click("Mark switched off")
  expect breakers(tab) == "Requested, Live, Off, Off, Live, Off"
  expect tab.texts(css(".outcome")) == ["Passes", "Passes"]
  wait(5m)
  pass_tests(tab)
  wait(5m)
  tab.click("Mark switched on")
  expect breakers(tab) == "Live, Live, Off, Off, Live, Off"
  expect tab.texts(css(".entry, .switching small"))[..8] == [
    "Switched on",
    "Mar 1, 2027, 9:15 AM",
    "Insulation resistance: 200 MΩ",
    "Ground continuity: 0.4 Ω",
    "Switched off",
    "Mar 1, 2027, 9:05 AM",
    "Switched on",
    "Mar 1, 2027, 9:00 AM",
  ]
  expect tab.count(css(".switching button")) == 0 and tab.count(css("ol li button")) == 4
}

test "a repair that's dated before the readings still takes a circuit out of its request" {
  tab = open_example("Request")
  issue_request(tab)
  choose_circuit(tab, "Kitchen outlets")
  replace_part(tab, "Kitchen junction", typed: "2027-03-01T04:00")
  tab.click("Request")
  expect tab.is_visible("Request 1 is out of date. Tell the inspector.")
  expect tab.texts(css(".out-of-date li")) == [
    "Circuit 2 · Kitchen outlets is no longer covered. Its repairs have changed since request 1.",
  ]
  expect breakers(tab) == "Requested, Ready, Off, Off, Requested, Off"
  tab.click("Mark all switched on")
  expect breakers(tab) == "Live, Ready, Off, Off, Live, Off"
  choose_circuit(tab, "Kitchen outlets")
  tab.click("Strike out Replaced: Kitchen junction")
  tab.click("Strike it out")
  expect breakers(tab) == "Live, Requested, Off, Off, Live, Off"
  tab.click("Request")
  expect tab.count(css(".out-of-date, .mark")) == 0
}
