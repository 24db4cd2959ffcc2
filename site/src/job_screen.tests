import test_tabs { css, open_tab }

with test_tabs

test "a house needs an address, and starts with no limits, even after the example" {
  tab = open_tab("/")
  tab.click("Try the example")
  tab.click("All houses")
  tab.click("Start a house")
  tab.click("Start")
  expect tab.is_visible("Enter the address.")
  tab.type("Address", "2 Mill Road")
  tab.click("Start")
  expect tab.texts(css("h1")) == ["2 Mill Road"]
  expect tab.value("Limit for Insulation resistance") == ""
}

test "the next house begins with the last one's names, limits and flood date, but not its meter" {
  tab = open_tab("/")
  tab.click("Start a house")
  tab.type("Address", "2 Mill Road")
  tab.click("Start")
  tab.type("Limit for Ground continuity", "0.5")
  tab.type("Date of the flood", "2027-02-20")
  tab.type("Meter number", "77")
  tab.type("Electrician", "Sam Reyes")
  tab.click("All houses")
  tab.click("Start a house")
  tab.type("Address", "4 Mill Road")
  tab.click("Start")
  expect tab.value("Electrician") == "Sam Reyes" and tab.value("Meter number") == ""
  expect tab.value("Limit for Ground continuity") == "0.5"
  expect tab.value("Date of the flood") == "2027-02-20"

  tab.click("All houses")
  tab.click("Start a house")
  tab.type("Address", "9 High Street")
  tab.click("Use the same names and limits as 4 Mill Road, and its flood date of Feb 20, 2027")
  tab.click("Start")
  expect tab.value("Electrician") == "" and tab.value("Date of the flood") == ""
}

test "a house is deleted only after a yes" {
  tab = open_tab("/")
  tab.click("Try the example")
  tab.click("Job")
  tab.click("Delete this house")
  tab.click("Cancel")
  expect tab.value("Meter number") == "K21 448 093"
  tab.click("Delete this house")
  tab.click("Delete")
  tab.visit("/houses/example/job")
  expect tab.is_visible("This house isn't on this device")
}

test "a limit that isn't a number is pointed out, and the old one stands" {
  tab = open_tab("/")
  tab.click("Try the example")
  tab.click("Job")
  tab.type("Limit for RCD trip time", "-40")
  tab.focus("Inspector")
  expect tab.is_visible("Enter a number from 0 to 1000000.")
  tab.reload()
  expect tab.value("Limit for RCD trip time") == "300"
}

test "a limit that can't be read isn't left behind without a question" {
  tab = open_tab("/")
  tab.click("Try the example")
  tab.click("Job")
  tab.type("Limit for Insulation resistance", "200 MΩ")
  tab.click("Request")
  expect tab.browser_messages() == ["A limit hasn't been saved. Leave anyway?"]
  tab.type("Limit for Insulation resistance", "200")
  tab.click("Request")
  expect tab.browser_messages().size == 1
  expect tab.has_text(css(".paper"), "Insulation resistance: at least 200 MΩ")
}
