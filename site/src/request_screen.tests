import test_tabs { css, open_tab, wait }
import ./steps {
  has_signature_lines, issue_request, open_circuit, open_example, pass_tests, request_head,
  breakers, second_stage, choose_circuit,
}

with test_tabs

test "a partial request names what's to be restored, with its readings, and what stays off" {
  tab = open_example("Request")
  expect tab.texts(css(".paper h2, .summary")) == [
    "Request for partial reconnection",
    "Please restore the supply to circuits 1, 2, and 5 only, and keep circuits 3, 4, and 6 off.",
  ]
  expect tab.texts(css(".ready-circuits td strong")).join(" | ")
    == "1 · Lights | 250 MΩ | 0.82 Ω | 2 · Kitchen outlets | 180 MΩ | 0.41 Ω | 28 ms | 5 · Porch and cellar | 95 MΩ | 0.38 Ω"
  expect tab.is_visible("Left disconnected: Cellar junction, Freezer outlet")
  expect tab.texts(css(".off-circuit h4"))
    == ["3 · Living room outlets", "4 · Upstairs outlets", "6 · Water heater"]
  expect tab.texts(css(".off-circuit:last-child li"))[0]
    == "Heater switch was under water, and is still connected."
  issue_request(tab)
  expect not tab.is_disabled("Print the request")
    and tab.is_visible("Electrician's signature and date")
}

test "the request carries the house's particulars, and when each circuit was repaired and tested" {
  tab = open_example("Request")
  expect tab.texts(css("dd")) == [
    "14 Ferry Lane (example)",
    "K21 448 093",
    "Hall, 150 cm up",
    "Dana Okafor",
    "E-20417",
    "M. Lindqvist",
    "Feb 26, 2027",
    "Hall: 55 cm · Kitchen: 62 cm · Living room: 48 cm · Bedroom: Dry · Bathroom: Dry · Cellar: 215 cm",
    "Insulation resistance: at least 1 MΩ · Ground continuity: at most 1.5 Ω · RCD trip time: at most 300 ms",
  ]

  // A test's clock starts at nine. The kitchen was repaired three hours earlier.
  times = tab.texts(css(".ready-circuits td small"))[4..6]
  expect times[0].contains("6:00") and times[1].contains("6:20")
}

test "finishing the last circuits makes it a full request" {
  tab = open_circuit("Living room outlets")
  tab.click("Mark replaced: Sofa outlet")
  tab.click("Mark checked dry: Wall light")
  tab.type("New RCD trip time", "300")
  pass_tests(tab)
  tab.click(css(".breaker .name", text: "Upstairs outlets"))
  pass_tests(tab)
  tab.click(css(".breaker .name", text: "Water heater"))
  tab.click("Mark disconnected: Heater switch")
  pass_tests(tab)
  tab.click("Request")
  expect tab.is_visible("Request for full reconnection") and tab.count(css(".off-circuit")) == 0
  expect tab.texts(css(".summary")) == ["Please restore the supply to every circuit."]
}

test "there's nothing to print or sign without a license number, or with no circuit ready" {
  tab = open_example("Job")
  tab.type("License number", " ")
  tab.click("Request")
  expect tab.is_disabled("Print the request") and tab.is_visible("Draft, not to be signed")
  tab.click("enter the license number")
  tab.type("License number", "E-1")
  tab.type("Limit for Insulation resistance", "")
  tab.click("Request")
  expect tab.is_disabled("Print the request") and tab.is_visible("Not ready for reconnection")
  expect not tab.is_visible("Electrician's signature and date")
  expect tab.texts(css(".summary")) == ["No circuit is ready, so the supply must stay off."]
}

test "a request can't be signed without the electrician's and the inspector's names" {
  tab = open_example("Job")
  for label in ["Electrician", "Inspector"] { tab.type(label, "") }
  tab.click("Request")
  expect tab.is_visible("enter the electrician's name and the inspector's name")
  expect tab.is_disabled("Print the request")
    and not tab.is_visible("Electrician's signature and date")
}

const first_summary =
  "Please restore the supply to circuits 1, 2, and 5 only, and keep circuits 3, 4, and 6 off."

test "a request is a preview until a yes, and then has its number, time and signature lines" {
  tab = open_example("Request")
  tab.click("Issue the request")
  tab.click("Cancel")
  tab.set_printing(true)
  expect request_head(tab) == ["Preview", "Request for partial reconnection", first_summary]
  expect not has_signature_lines(tab)
  tab.set_printing(false)
  issue_request(tab)
  expect not tab.is_visible("Undo")
  tab.set_printing(true)
  expect request_head(tab)
    == ["Request for partial reconnection", "Request 1, issued Mar 1, 2027, 9:00 AM", first_summary]
  expect has_signature_lines(tab) and not tab.is_visible("Preview of the next")
}

test "a draft, or a first request for nothing, is refused with the reason" {
  tab = open_example("Job")
  tab.type("Inspector", "")
  tab.click("Request")
  expect tab.is_disabled("Issue the request")
  expect tab.texts(css(".obstacle"))
    == ["It's a draft. Before it's issued or printed, enter the inspector's name."]
  tab.click("Job")
  tab.type("Inspector", "Ida")
  tab.type("Limit for Insulation resistance", "")
  tab.click("Request")
  expect tab.is_disabled("Issue the request")
  expect tab.texts(css(".obstacle")) == ["This can't be issued, since it would ask for nothing."]
}

test "an issued request reads the same whatever changes, apart from its mark" {
  set_time_limit(120s)
  tab = open_example("Request")
  issue_request(tab)
  words = css(".paper > :is(header, dl, section), .paper footer > :not(.mark)")
  as_issued = tab.texts(words)
  tab.click("Job")
  for label in ["Address", "Electrician", "Limit for Ground continuity"] { tab.type(label, "0.5") }
  tab.click("Flood")
  tab.type("Water in Bedroom", "130")
  wait(1h)
  tab.click("Request")
  for mark in ["Out of date", "Replaced"] {
    tab.reload()
    tab.click("Request 1")
    tab.set_printing(true)
    expect tab.texts(css(".mark strong")) == [mark, mark]
    tab.set_printing(false)
    expect tab.texts(words) == as_issued and tab.is_enabled("Print the request")
    issue_request(tab)
  }

  expect request_head(tab)[1] == "Request 3, issued Mar 1, 2027, 10:00 AM"
}

test "an earlier change's Undo doesn't take back a request" {
  tab = open_circuit("Upstairs outlets")
  pass_tests(tab)
  other = open_tab("/houses/example/request")
  issue_request(other)
  tab.click("Undo")
  expect tab.is_visible("That can't be undone, since the house has been changed again.")
  expect has_signature_lines(other)
}

test "a second request asks for just what's new, and the first is kept as it was" {
  set_time_limit(120s)
  tab = second_stage()
  expect request_head(tab) == [
    "Request for partial reconnection",
    "Request 2, issued Mar 1, 2027, 9:10 AM",
    "Please restore the supply to circuit 4. The supply to circuits 1, 2, and 5 is already on. Keep circuits 3 and 6 off.",
    "This replaces request 1, of Mar 1, 2027, 9:00 AM.",
    "The label on circuit 4 comes off.",
  ]
  expect tab.texts(css(".to-restore td strong")) == ["4 · Upstairs outlets", "200 MΩ", "0.2 Ω"]
  expect tab.texts(css(".already-on td:first-child strong"))
    == ["1 · Lights", "2 · Kitchen outlets", "5 · Porch and cellar"]
  expect tab.texts(css(".off-circuit h4")) == ["3 · Living room outlets", "6 · Water heater"]
  expect breakers(tab) == "Live, Live, Off, Requested, Live, Off"

  tab.click("Job")
  tab.type("Electrician", "Sam Reyes")
  tab.reload()
  tab.click("Request")
  tab.click("Request 1")
  tab.set_printing(true)
  expect request_head(tab) == [
    "Replaced",
    "Request for partial reconnection",
    "Request 1, issued Mar 1, 2027, 9:00 AM",
    first_summary,
  ]
  expect tab.texts(css("dd"))[3] == "Dana Okafor"
  expect tab.texts(css(".off-circuit:nth-of-type(2) :is(h4, li)")) == [
    "4 · Upstairs outlets",
    "Insulation resistance hasn't been measured since the latest repair.",
    "Ground continuity hasn't been measured since the latest repair.",
  ]
}

test "the last stage is a full request, which takes off every label that's left" {
  set_time_limit(120s)
  tab = second_stage()
  choose_circuit(tab, "Living room outlets")
  tab.click("Mark disconnected: Sofa outlet")
  tab.type("New RCD trip time", "300")
  pass_tests(tab)
  choose_circuit(tab, "Water heater")
  tab.click("Mark disconnected: Heater switch")
  pass_tests(tab)
  tab.click("Request")
  expect request_head(tab) == [
    "Preview",
    "Request for full reconnection",
    "Please restore the supply to circuits 3, 4, and 6. The supply to circuits 1, 2, and 5 is already on.",
    "This replaces request 2, of Mar 1, 2027, 9:10 AM.",
    "The labels on circuits 3, 4, and 6 come off.",
  ]
}

test "on a phone, the preview's tab is in sight after several requests" {
  set_time_limit(120s)
  tab = open_example("Request")
  for _ in 0..4 { issue_request(tab) }
  tab.resize(360, 740)
  tab.reload()
  expect tab.bounding_boxes(css("[role=tab]"))
      .count(box => box.x >= 0.0 and box.x + box.width <= 360.0)
    == 5
}
