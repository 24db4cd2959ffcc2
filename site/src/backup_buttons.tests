import test_tabs { BrowserTab, css, open_tab }
import ./steps { open_example, rows }

with test_tabs

fn load_file(tab: BrowserTab, contents: [u8]) {
  tab.add_file("houses.json", "application/json", contents)
  tab.type(css("input[type=file]"), "houses.json")
}

test "a backup takes a house to another device, and loading it twice adds nothing" {
  tab = open_example("All houses")
  tab.click("Save a backup")
  phone = open_tab("/", browser: "phone")
  load_file(phone, tab.downloads()[0].body)
  expect phone.is_visible("Added 1 house.")
  load_file(phone, tab.downloads()[0].body)
  expect phone.is_visible("Added 0 houses, and skipped 1 already here.")
  expect rows(phone, "main", 5)
    == ["14 Ferry Lane (example) | 215 cm | 4 | 3 of 6 | Partial reconnection"]
}

test "a file that isn't a backup is refused" {
  tab = open_tab("/")
  load_file(tab, "name,height")
  expect tab.is_visible("That file isn't a Floodline backup, or it's damaged.")
}
