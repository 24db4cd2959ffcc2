import json
import test_tabs { BrowserTab, css, open_blank_tab, wait }
import ./rules/fixtures { cottage, utc }
import ./rules/house { House, Reading }
import ./steps { open_circuit, pass_tests, reasons, replace_part }

with test_tabs

fn open_in_zone(home: House, zone: Str) -> BrowserTab {
  tab = open_blank_tab()
  tab.set_time_zone(zone)
  tab.visit("/houses/test/circuits")
  tab.store_file("houses/test", json.encode(home).bytes)
  tab.reload()
  tab
}

// The readings were at 1:45, and a quarter of an hour later the clocks went back to 1:00.
test "a repair that's typed for the hour that came twice outdates readings from the first" {
  var home = cottage(0)
  home.circuits[0].readings = [
    Reading { test: :insulation, value: 50.0, at: utc("2026-11-01T05:45") },
    Reading { test: :continuity, value: 0.2, at: utc("2026-11-01T05:45") },
  ]

  tab = open_in_zone(home, "America/New_York")
  replace_part(tab, "Part 10", typed: "2026-11-01T00:59")
  expect tab.texts(css(".verdict h3")) == ["Ready for power"]
  replace_part(tab, "Part 10", typed: "2026-11-01T01:30")
  expect tab.texts(css(".verdict h3")) == ["Must stay off"]
}

// Each row has a typed time, and the first and last minutes, in UTC, when a clock there showed it.
const cases: List<(Text, Text, Text, Text)> = [
  ("America/New_York", "2026-11-01T00:59", "2026-11-01T04:59", "2026-11-01T04:59"),
  ("America/New_York", "2026-11-01T01:00", "2026-11-01T05:00", "2026-11-01T06:00"),
  ("America/New_York", "2026-11-01T02:00", "2026-11-01T07:00", "2026-11-01T07:00"),
  ("America/New_York", "2026-03-08T01:59", "2026-03-08T06:59", "2026-03-08T06:59"),
  ("Europe/Berlin", "2026-10-25T02:59", "2026-10-25T00:59", "2026-10-25T01:59"),
  ("Australia/Lord_Howe", "2026-04-05T01:40", "2026-04-04T14:40", "2026-04-04T15:10"),
]

test "every form saves a typed time as all the moments that it might mean" {
  set_time_limit(120s)
  (zone, typed, first, last) = cases[each(0..cases.size)]
  tab = open_in_zone(cottage(0), zone)
  replace_part(tab, "Part 10", typed: typed)
  tab.type("Measured at", typed)
  pass_tests(tab)
  tab.click("Flood")
  tab.click("Replaced…")
  tab.type("Replaced at", typed)
  tab.click("Record it")
  wait(1s)

  home = json.decode<House>(tab.stored_file("houses/test")?.text() else "")
  (work, reading) = (home.circuits[0].parts[0].work[0], home.circuits[0].readings[0])
  (earliest, latest) = (utc(first), utc(last) + 59_999ms)
  expect (work.earliest(), work.at) == (earliest, latest)
  expect (reading.at, reading.latest()) == (earliest, latest)
  expect home.panel_replacements == [latest]
}

test "a failure that's typed for a minute outweighs a pass from twenty seconds into it" {
  tab = open_circuit("Lights")
  wait(20s)
  tab.type("New Insulation resistance", "200")
  tab.click("Record readings")
  wait(2m)
  tab.type("New Insulation resistance", "0.1")
  tab.type("Measured at", "2027-03-01T09:00")
  tab.click("Record readings")
  expect reasons(tab) == ["Insulation resistance is 0.1 MΩ, and must be at least 1 MΩ."]
}
