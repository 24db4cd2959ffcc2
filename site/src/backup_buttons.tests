import test_tabs { BrowserTab, css, open_tab }
import ./steps { open_example, rows }

with test_tabs

fn load_file(tab: BrowserTab, contents: [u8]) {
  tab.add_file("houses.json", "application/json", contents)
  tab.type(css("input[type=file]"), "houses.json")
}

test "a backup takes a house to another device, and loading it twice adds nothing" {
  tab = open_example("All houses")
  tab.click("Save a backup")
  phone = open_tab("/", browser: "phone")
  load_file(phone, tab.downloads()[0].body)
  expect phone.is_visible("Added 1 house.")
  load_file(phone, tab.downloads()[0].body)
  expect phone.is_visible("Added 0 houses, and skipped 1 already here.")
  expect rows(phone, "main", 5)
    == ["14 Ferry Lane (example) | 215 cm | 4 | 3 of 6 | Partial reconnection"]
}

test "an older backup goes beside the house, and takes away nothing that was entered since" {
  tab = open_example("All houses")
  tab.click("Save a backup")
  tab.click("14 Ferry Lane (example)")
  tab.type("Water in Hall", "150")
  tab.press("enter")
  tab.click("All houses")
  load_file(tab, tab.downloads()[0].body)
  tab.reload()
  expect rows(tab, "main", 5) == [
    "14 Ferry Lane (example) | 215 cm | 12 | 0 of 6 | No circuit is ready",
    "14 Ferry Lane (example) (from a backup) | 215 cm | 4 | 3 of 6 | Partial reconnection",
  ]
}

test "a file that isn't a backup is refused" {
  tab = open_tab("/")
  load_file(tab, "name,height")
  expect tab.is_visible("That file isn't a Floodline backup, or it's damaged.")
}
