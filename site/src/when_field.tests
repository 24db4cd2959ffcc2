import json
import test_tabs { BrowserTab, css, open_blank_tab }
import time
import ./rules/fixtures { cottage }
import ./rules/house { House, Reading }
import ./steps { open_part }

with test_tabs

fn utc(minute: Str) -> Moment {
  time.parse("{minute}:00Z") else panic("a test's time is valid")
}

fn open_in_zone(home: House, zone: Str) -> BrowserTab {
  tab = open_blank_tab()
  tab.set_time_zone(zone)
  tab.visit("/houses/test/circuits")
  tab.store_file("houses/test", json.encode(home).bytes)
  tab.reload()
  tab
}

fn replace_part(tab: BrowserTab, typed: Str) {
  open_part(tab, "Part 10")
  tab.click("Replaced it")
  tab.type("Done at", typed)
  tab.click("Record it")
}

// The readings were at 1:45, and a quarter of an hour later the clocks went back to 1:00.
test "a repair that's typed for the hour that came twice outdates readings from the first" {
  var home = cottage(0)
  home.circuits[0].readings = [
    Reading { test: :insulation, value: 50.0, at: utc("2026-11-01T05:45") },
    Reading { test: :continuity, value: 0.2, at: utc("2026-11-01T05:45") },
  ]

  tab = open_in_zone(home, "America/New_York")
  replace_part(tab, "2026-11-01T00:59")
  expect tab.texts(css(".verdict h3")) == ["Ready for power"]
  replace_part(tab, "2026-11-01T01:30")
  expect tab.texts(css(".verdict h3")) == ["Must stay off"]
}
