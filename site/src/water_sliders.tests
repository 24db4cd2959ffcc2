import test_tabs { BrowserTab, css }
import ./steps { open_example }

with test_tabs

// Points at a height on the living room's slider, whose handle is 22 pixels tall.
fn point_at_height(tab: BrowserTab, height: F64) {
  travel = tab.bounding_box("Flood line in Living room").height - 22.0
  tab.point_at("Flood line in Living room", 15.0, 11.0 + travel * (1.0 - height / 250.0))
}

fn submerged_count(tab: BrowserTab) -> Int { tab.count(css(".marker[data-standing=submerged]")) }

test "a drag shows what the water would reach, and saves only when it's let go" {
  tab = open_example("Flood")
  point_at_height(tab, 48.0)
  tab.pointer_down()
  point_at_height(tab, 200.0)
  expect submerged_count(tab) == 5 and tab.value("Water in Living room") == "48"
  tab.pointer_up()
  expect tab.value("Water in Living room").to_int() is some(198..=202)
  expect tab.is_visible("12 affected, 5 still to resolve")
  tab.click("Undo")
  expect submerged_count(tab) == 3 and tab.value("Flood line in Living room") == "48"
}

test "a press above the handle changes nothing" {
  tab = open_example("Flood")
  room = css("[data-room=\"3\"] .air")
  slider_x = tab.bounding_box("Flood line in Living room").x + 15.0
  tab.point_at(room, slider_x - tab.bounding_box(room).x, 30.0)
  tab.pointer_down()
  tab.pointer_up()
  expect tab.value("Water in Living room") == "48"
}

test "the arrow keys move a flood line by a centimeter" {
  tab = open_example("Flood")
  tab.press_in("Flood line in Bedroom", "up")
  expect tab.value("Water in Bedroom") == "1"
}
