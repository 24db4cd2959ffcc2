import test_tabs { BrowserTab, css, open_tab }
import ./steps { enter_water, open_example, rows }

with test_tabs

test "the affected list has each submerged part and all that it feeds" {
  tab = open_example("Flood")
  expect rows(tab, ".affected", 5) == [
    "Dishwasher outlet | 2 | Kitchen, 25 cm up | 37 cm under water | Replaced",
    "Counter outlet | 2 | Kitchen, 110 cm up | Fed through Dishwasher outlet | Checked dry",
    "Sofa outlet | 3 | Living room, 30 cm up | 18 cm under water | Submerged",
    "Wall light | 3 | Living room, 175 cm up | Fed through Sofa outlet | Needs a check",
    "Cable under the stairs | 4 | Hall, 22 cm up | 33 cm under water | Replaced",
    "Bedside outlet | 4 | Bedroom, 35 cm up | Fed through Cable under the stairs | Checked dry",
    "Shaver outlet | 4 | Bathroom, 140 cm up | Fed through Cable under the stairs | Checked dry",
    "Cellar junction | 5 | Cellar, 170 cm up | 45 cm under water | Disconnected",
    "Freezer outlet | 5 | Cellar, 60 cm up | 155 cm under water | Disconnected",
    "Heater switch | 6 | Cellar, 140 cm up | 75 cm under water | Submerged",
    "Water heater | 6 | Cellar, 35 cm up | 180 cm under water | Submerged",
  ]
  expect tab.is_visible("11 affected, 4 still to resolve")
}

test "an affected part leads to its circuit" {
  tab = open_example("Flood")
  tab.click("Shaver outlet")
  expect tab.is_visible("Circuit 4 · Upstairs outlets")
}

test "water that reaches the panel affects everything, and Undo takes it back" {
  tab = open_example("Flood")
  enter_water(tab, "Hall", "150")
  expect rows(tab, ".affected", 5)[0]
    == "Panel | All | Hall, 150 cm up | Right at the flood line | Submerged"
  expect tab.is_visible("19 affected, 12 still to resolve")
    and tab.is_visible("No circuit is ready")
  tab.click("Undo")
  expect tab.value("Water in Hall") == "55" and tab.is_visible("Partial reconnection")
}

test "Undo doesn't erase what another tab has entered since" {
  tab = open_example("Flood")
  other = open_tab("/houses/example/flood")
  enter_water(tab, "Hall", "60")
  enter_water(other, "Kitchen", "70")
  tab.click("Undo")
  expect tab.is_visible("That can't be undone, since the house has been changed again.")
  expect (tab.value("Water in Hall"), tab.value("Water in Kitchen")) == ("60", "70")
}

test "a height that can't be read isn't saved, and a blank one isn't taken to be dry" {
  tab = open_example("Flood")
  enter_water(tab, "Kitchen", "-5")
  tab.reload()
  expect tab.value("Water in Kitchen") == "62"
  enter_water(tab, "Hall", "")
  expect tab.is_visible("This list may grow, since there's no flood line yet for Hall.")
  expect tab.is_visible("No circuit is ready")
}

test "a height that can't be read is refused with what to type" {
  tab = open_example("Flood")
  for typed in ["120.5", "1200", "deep"] {
    enter_water(tab, "Kitchen", typed)
    expect tab.has_text(
      css("#notices"),
      "“{typed}” wasn't saved. Enter whole centimeters, from 0 to 1000.",
    )
    expect tab.value("Water in Kitchen") == "62"
  }

  for (typed, saved) in [(" 121 ", "121"), ("٦٠", "60")] {
    enter_water(tab, "Kitchen", typed)
    expect tab.is_visible("Kitchen: {saved} cm")
  }
}

test "a field that was typed in doesn't lower a flood line that another tab has raised" {
  tab = open_example("Flood")
  other = open_tab("/houses/example/flood")
  for typed in ["70", "55"] { tab.type("Water in Hall", typed) }
  enter_water(other, "Hall", "110")
  for key in ["enter", "tab"] { tab.press(key) }
  expect (tab.value("Water in Hall"), other.value("Water in Hall")) == ("110", "110")
}

test "a room is added, renamed and removed, but one with wiring stays" {
  tab = open_example("Flood")
  tab.click("Add a room")
  tab.type("Name", "hall")
  tab.click("Save")
  expect tab.is_visible("Another room has that name.")
  tab.type("Name", "Garage")
  tab.type("Water height in cm", "80")
  tab.click("Save")
  tab.click("Edit Garage")
  tab.type("Name", "Workshop")
  tab.click("Save")
  expect tab.value("Water in Workshop") == "80"
  tab.click("Edit Workshop")
  tab.click("Remove")
  expect tab.count(css(".rooms li")) == 6
  tab.click("Edit Cellar")
  tab.click("Remove")
  expect tab.is_visible("This room has wiring or the panel in it. Move or remove those first.")
}

test "Back doesn't drop a flood line that has just been typed" {
  tab = open_example("Request")
  tab.click("Flood")
  tab.type("Water in Hall", "150")
  tab.back()
  expect tab.browser_messages() == ["A flood line hasn't been saved. Leave anyway?"]
  tab.press("enter")
  tab.back()
  expect tab.browser_messages().size == 1 and tab.is_visible("Not ready for reconnection")
}
