import json
import test_tabs { BrowserTab, css, open_blank_tab, open_tab, wait }
import ./rules/backup
import ./rules/fixtures { cottage }
import ./steps { add_circuit, breakers, enter_water, load_backup, open_example, rows, second_stage }

with test_tabs

test "a backup takes a house to another device, and loading it twice adds nothing" {
  tab = open_example("All houses")
  tab.click("Save a backup")
  phone = open_tab("/", browser: "phone")
  load_backup(phone, tab.downloads()[0].body)
  expect phone.is_visible("Added 1 house.")
  load_backup(phone, tab.downloads()[0].body)
  expect phone.is_visible("Added 0 houses, and skipped 1 already here.")
  expect rows(phone, "main", 6)
    == ["14 Ferry Lane (example) | 215 cm | 4 | 3 of 6 | 0 | Partial reconnection"]
}

test "an older backup goes beside the house, and takes away nothing that was entered since" {
  tab = open_example("All houses")
  tab.click("Save a backup")
  tab.click("14 Ferry Lane (example)")
  enter_water(tab, "Hall", "150")
  tab.click("All houses")
  load_backup(tab, tab.downloads()[0].body)
  tab.reload()
  expect rows(tab, "main", 6) == [
    "14 Ferry Lane (example) | 215 cm | 12 | 0 of 6 | 0 | No circuit is ready",
    "14 Ferry Lane (example) (from a backup) | 215 cm | 4 | 3 of 6 | 0 | Partial reconnection",
  ]
}

test "a file that isn't a backup is refused" {
  tab = open_tab("/")
  load_backup(tab, "name,height")
  expect tab.is_visible("That file isn't a Floodline backup, or it's damaged.")
}

const ferry_lanes: List<Text> = [
  "14 Ferry Lane (example)",
  "14 Ferry Lane (example) (from a backup)",
  "14 Ferry Lane (example) (from a backup 2)",
]

fn start_house(tab: BrowserTab, address: Str) {
  tab.click("Start a house")
  tab.type("Address", address)
  tab.click("Start")
}

// Loads two old backups of the example, twice each, after another house has been started.
fn load_old_backups() -> BrowserTab {
  tab = open_example("All houses")
  for water in ["60", "150"] {
    tab.click("Save a backup")
    tab.click(ferry_lanes[0])
    enter_water(tab, "Hall", water)
    tab.click("All houses")
  }

  start_house(tab, "2 Mill Road")
  tab.type("Limit for Insulation resistance", "2")
  tab.click("All houses")
  wait(2s)
  for number in [0, 1, 0, 1] { load_backup(tab, tab.downloads()[number].body) }
  tab.reload()
  tab
}

test "each copy that differs gets an ending of its own, and loading it again adds nothing" {
  set_time_limit(120s)
  expect load_old_backups().texts(css(".row-link")).sorted()
    == (ferry_lanes + ["2 Mill Road"]).sorted()
}

test "the request and the labels of each copy warn of the others, but not on paper" {
  set_time_limit(120s)
  tab = load_old_backups()
  for address in ferry_lanes + ["2 Mill Road"] {
    tab.click(address)
    for step in ["Request", "Labels"] {
      tab.click(step)
      expect tab.has_text(css("main"), "Another house on this device has the same address")
        == (address != "2 Mill Road")
    }

    tab.click("All houses")
  }

  tab.click(ferry_lanes[1])
  for (step, button) in [("Request", "Print the request"), ("Labels", "Print 3 labels")] {
    tab.click(step)
    expect tab.is_enabled(button) and tab.is_visible(css(".copy-warning"))
    tab.set_printing(true)
    expect not tab.is_visible(css(".copy-warning"))
    tab.set_printing(false)
  }
}

test "a new house isn't offered the limits of a copy" {
  set_time_limit(120s)
  tab = load_old_backups()
  tab.click("Start a house")
  expect tab.is_visible("Use the same names and limits as 2 Mill Road")
  tab.type("Address", "4 Mill Road")
  tab.click("Start")
  expect tab.value("Limit for Insulation resistance") == "2"
}

type Arrival = started | loaded | example

// Each way comes straight after each, and several houses are started within a second.
const arrivals: List<Arrival> = [
  :loaded, :loaded, :example, :example, :loaded, :started, :started, :started, :started, :loaded,
  :started, :example, :started,
]

test "however houses arrive, a new one is offered just the last that was started here" {
  set_time_limit(120s)
  tab = open_tab("/")
  var offers = List<Text>()
  for number, arrival in arrivals {
    match arrival {
      :started => {
        start_house(tab, "{number} Mill Road")
        offers = ["Use the same names and limits as {number} Mill Road"]
      }
      :loaded => load_backup(tab, backup.encode([cottage(number)]))
      :example => tab.click("Try the example")
    }

    if tab.address() != "/" { tab.click("All houses") }
    tab.click("Start a house")
    expect tab.texts(css("dialog label:has([type=checkbox])")) == offers
    tab.click("Cancel")
  }
}

test "a house that was started before loaded ones were told apart is still offered" {
  tab = open_tab("/")
  tab.store_file("houses/1800000000-0a1b2c3d", json.encode(cottage(0)).bytes)
  tab.reload()
  load_backup(tab, backup.encode([cottage(40)]))
  tab.click("Start a house")
  expect tab.is_visible("Use the same names and limits as 1 Ferry Lane")
}

fn papers(tab: BrowserTab) -> List<Text> {
  tab.click("Request")
  ["Request 1", "Request 2"].flat_map(name => {
    tab.click(name)
    tab.texts(css(".paper"))
  })
}

test "a backup carries the requests as they were issued, even to another zone, and the switching" {
  set_time_limit(120s)
  tab = second_stage()
  as_issued = papers(tab)
  tab.click("All houses")
  tab.click("Save a backup")
  phone = open_blank_tab(browser: "phone")
  phone.set_time_zone("Asia/Tokyo")
  phone.visit("/")
  load_backup(phone, tab.downloads()[0].body)
  phone.click("14 Ferry Lane (example)")
  expect as_issued.size == 2 and papers(phone) == as_issued
  expect breakers(phone) == "Live, Live, Off, Requested, Live, Off"

  add_circuit(phone, "Garage")
  expect breakers(phone) == "Live, Live, Off, Requested, Live, Off, Off"
  phone.click("Request")
  expect phone.texts(css(".out-of-date :is(strong, li), .switch-off-now"))
    == ["Request 2 is out of date. Tell the inspector.", "Circuit 7 · Garage has been added."]
}

// The page saved this before it could issue a request.
const example_backup: [u8] = embed "example_backup.json"

test "a backup from before requests were issued has the same verdicts, and nothing live" {
  tab = open_tab("/")
  load_backup(tab, example_backup)
  expect rows(tab, "main", 6)
    == ["14 Ferry Lane (example) | 215 cm | 4 | 3 of 6 | 0 | Partial reconnection"]
  tab.click("14 Ferry Lane (example)")
  expect breakers(tab) == "Ready, Ready, Off, Off, Ready, Off"
  tab.click("Request")
  expect tab.texts(css(".mark")) == ["Preview Request 1 hasn't been issued."]
}
