import test_tabs { css }
import ./steps { open_circuit, open_example, pass_tests }

with test_tabs

test "a partial request names what's to be restored, with its readings, and what stays off" {
  tab = open_example("Request")
  expect tab.texts(css(".paper h2, .summary")) == [
    "Request for partial reconnection",
    "Please restore the supply to circuits 1, 2, and 5 only, and keep circuits 3, 4, and 6 off.",
  ]
  expect tab.texts(css(".ready-circuits td strong")).join(" | ")
    == "1 · Lights | 250 MΩ | 0.82 Ω | 2 · Kitchen outlets | 180 MΩ | 0.41 Ω | 28 ms | 5 · Porch and cellar | 95 MΩ | 0.38 Ω"
  expect tab.is_visible("Left disconnected: Cellar junction, Freezer outlet")
  expect tab.texts(css(".off-circuit h4"))
    == ["3 · Living room outlets", "4 · Upstairs outlets", "6 · Water heater"]
  expect tab.texts(css(".off-circuit:last-child li"))[0]
    == "Heater switch was under water, and is still connected."
  expect not tab.is_disabled("Print the request")
    and tab.is_visible("Electrician's signature and date")
}

test "the request carries the house's particulars, and when each circuit was repaired and tested" {
  tab = open_example("Request")
  expect tab.texts(css("dd")) == [
    "14 Ferry Lane (example)",
    "K21 448 093",
    "Hall, 150 cm up",
    "Dana Okafor",
    "E-20417",
    "M. Lindqvist",
    "Feb 26, 2027",
    "Hall: 55 cm · Kitchen: 62 cm · Living room: 48 cm · Bedroom: Dry · Bathroom: Dry · Cellar: 215 cm",
    "Insulation resistance: at least 1 MΩ · Ground continuity: at most 1.5 Ω · RCD trip time: at most 300 ms",
  ]

  // A test's clock starts at nine. The kitchen was repaired three hours earlier.
  times = tab.texts(css(".ready-circuits td small"))[4..6]
  expect times[0].contains("6:00") and times[1].contains("6:20")
}

test "finishing the last circuits makes it a full request" {
  tab = open_circuit("Living room outlets")
  tab.click("Mark replaced: Sofa outlet")
  tab.click("Mark checked dry: Wall light")
  tab.type("New RCD trip time", "300")
  pass_tests(tab)
  tab.click(css(".breaker .name", text: "Upstairs outlets"))
  pass_tests(tab)
  tab.click(css(".breaker .name", text: "Water heater"))
  tab.click("Mark disconnected: Heater switch")
  pass_tests(tab)
  tab.click("Request")
  expect tab.is_visible("Request for full reconnection") and tab.count(css(".off-circuit")) == 0
  expect tab.texts(css(".summary")) == ["Please restore the supply to every circuit."]
}

test "there's nothing to print or sign without a license number, or with no circuit ready" {
  tab = open_example("Job")
  tab.type("License number", " ")
  tab.click("Request")
  expect tab.is_disabled("Print the request") and tab.is_visible("Draft, not to be signed")
  tab.click("enter the license number")
  tab.type("License number", "E-1")
  tab.type("Limit for Insulation resistance", "")
  tab.click("Request")
  expect tab.is_disabled("Print the request") and tab.is_visible("Not ready for reconnection")
  expect not tab.is_visible("Electrician's signature and date")
  expect tab.texts(css(".summary")) == ["No circuit is ready, so the supply must stay off."]
}

test "a request can't be signed without the electrician's and the inspector's names" {
  tab = open_example("Job")
  for label in ["Electrician", "Inspector"] { tab.type(label, "") }
  tab.click("Request")
  expect tab.is_visible("enter the electrician's name and the inspector's name")
  expect tab.is_disabled("Print the request")
    and not tab.is_visible("Electrician's signature and date")
}
