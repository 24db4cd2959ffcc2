import test_tabs { css, open_blank_tab, open_tab, wait }
import ./steps { enter_water, open_circuit, open_example, pass_tests }

with test_tabs

test "each circuit that must stay off has a label, with its first reasons" {
  tab = open_example("Labels")
  expect tab.texts(css(".tag h2"))
    == ["3 Living room outlets", "4 Upstairs outlets", "6 Water heater"]
  expect tab.texts(css(".tag:last-child li")) == [
    "Heater switch was under water, and is still connected.",
    "Water heater was under water, and is still connected.",
    "Insulation resistance hasn't been measured.",
    "The request gives 1 more.",
  ]
  expect tab.texts(css(".tag .signed strong")) == List<Text>.filled(3, "14 Ferry Lane (example)")
  expect tab.is_visible("Print 3 labels")
}

test "labels follow what's entered in another tab" {
  tab = open_circuit("Upstairs outlets")
  labels = open_tab("/houses/example/labels")
  pass_tests(tab)
  expect labels.texts(css(".breaker-number")) == ["3", "6"]
  tab.click("Flood")
  enter_water(tab, "Bedroom", "120")
  expect labels.texts(css(".breaker-number")) == ["1", "3", "4", "6"]
}

test "labels have today's date in the device's zone, even if they're left open past midnight" {
  tab = open_blank_tab()
  tab.set_time_zone("Pacific/Honolulu")  // A test's clock starts at 23:00 there.
  tab.visit("/")
  tab.click("Try the example")
  tab.click("Labels")
  tab.set_printing(true)
  expect tab.texts(css(".tag .date")) == List<Text>.filled(3, "Labeled on Feb 28, 2027")
  wait(61m)
  expect tab.texts(css(".tag .date")) == List<Text>.filled(3, "Labeled on Mar 1, 2027")
}
