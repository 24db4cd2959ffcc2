import test_tabs { BrowserTab, css, open_blank_tab, wait }
import ./steps { open_circuit, pass_tests, reasons, replace_part }

with test_tabs

fn meters(tab: BrowserTab) -> List<Text> {
  tab.texts(css(".value, .outcome, .limit")).chunks(3).list().map(cells => cells.join(", "))
}

test "each meter shows its newest reading against the inspector's limit" {
  expect meters(open_circuit("Living room outlets")) == [
    "0.12 MΩ, Fails, at least 1 MΩ",
    "0.56 Ω, Passes, at most 1.5 Ω",
    "—, Not measured, at most 300 ms",
  ]
}

test "a retest makes a repaired circuit ready, and a later failure takes that back" {
  tab = open_circuit("Upstairs outlets")
  expect meters(tab)[0] == "4.5 MΩ, Before a repair, at least 1 MΩ"
  pass_tests(tab)
  expect tab.is_visible("Ready for power") and tab.value("New Ground continuity") == ""
  tab.type("New Ground continuity", "1.51")
  tab.click("Record readings")
  expect reasons(tab) == ["Ground continuity is 1.51 Ω, and must be at most 1.5 Ω."]
}

test "readings that are entered after a repair don't count if they were taken before it" {
  tab = open_circuit("Upstairs outlets")
  tab.type("Measured at", "2027-02-27T09:00")
  pass_tests(tab)
  expect tab.is_visible("Recorded 2 readings") and reasons(tab).size == 2
}

test "an empty form, a bad number and a time to come are refused, and what was typed stays" {
  tab = open_circuit("Upstairs outlets")
  tab.click("Record readings")
  expect tab.is_visible("Enter at least one reading.")
  tab.type("New Ground continuity", "-1")
  tab.click("Record readings")
  expect tab.is_visible("Enter a number from 0 to 1000000.")
  tab.type("Measured at", "2999-01-01T09:00")
  pass_tests(tab)
  expect tab.is_visible("That time hasn't come yet.") and reasons(tab).size == 2
  expect tab.value("New Insulation resistance") == "200"
}

test "an RCD that didn't trip can't be passed by entering 0" {
  tab = open_circuit("Living room outlets")
  tab.type("New RCD trip time", "0")
  tab.click("Record readings")
  expect tab.has_text(css(".field-error"), "Nothing trips in 0 ms.")
  expect meters(tab)[2] == "—, Not measured, at most 300 ms"
}

test "a time that's only half typed isn't taken to mean just now" {
  tab = open_circuit("Upstairs outlets")
  tab.press_in("Measured at", "1")
  pass_tests(tab)
  expect tab.count(css(".field-error")) == 1 and reasons(tab).size == 2
}

test "a half-entered reading isn't carried to another circuit" {
  tab = open_circuit("Upstairs outlets")
  tab.type("New Insulation resistance", "200")
  tab.click(css(".breaker .name", text: "Water heater"))
  expect tab.value("New Insulation resistance") == ""
}

test "a stricter limit is applied to readings that were already taken" {
  tab = open_circuit("Lights")
  tab.click("Job")
  tab.type("Limit for Ground continuity", "0.8")
  tab.click("Circuits")
  expect reasons(tab) == ["Ground continuity is 0.82 Ω, and must be at most 0.8 Ω."]
}

test "each limit that's typed is applied to its own test" {
  tab = open_circuit("Kitchen outlets")
  tab.click("Job")
  tab.type("Limit for Insulation resistance", "181")
  tab.type("Limit for Ground continuity", "0.41")
  tab.type("Limit for RCD trip time", "27")
  tab.click("Circuits")
  tab.click(css(".breaker .name", text: "Kitchen outlets"))
  expect meters(tab) == [
    "180 MΩ, Fails, at least 181 MΩ",
    "0.41 Ω, Passes, at most 0.41 Ω",
    "28 ms, Fails, at most 27 ms",
  ]
}

// A test's clock starts just after nine, UTC.
test "a typed failure keeps a circuit off if it might have come after the retest" {
  tab = open_circuit("Lights")
  replace_part(tab, "Kitchen light")
  wait(10s)
  pass_tests(tab)
  wait(5m)
  expect tab.is_visible("Ready for power")
  tab.type("New Insulation resistance", "0.1")
  tab.type("Measured at", "2027-03-01T09:00")
  tab.click("Record readings")
  tab.reload()
  expect reasons(tab) == ["Insulation resistance is 0.1 MΩ, and must be at least 1 MΩ."]
  expect tab.texts(css(".outdated .entry"))
    == ["Insulation resistance: 250 MΩ", "Ground continuity: 0.82 Ω"]
}

test "a typed time is in the device's own time zone" {
  tab = open_blank_tab()
  tab.set_time_zone("America/New_York")
  tab.visit("/")
  tab.click("Try the example")
  tab.click("Shaver outlet")

  // It's four o'clock there, and the cable was replaced just after three.
  for (typed, state) in [("03:00", "Must stay off"), ("03:01", "Ready for power")] {
    tab.type("Measured at", "2027-03-01T{typed}")
    pass_tests(tab)
    expect tab.is_visible("Recorded 2 readings") and tab.is_visible(state)
  }
}
