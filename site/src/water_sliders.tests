import random
import test_tabs { BrowserTab, css, open_blank_tab, open_tab }
import ./steps { breakers, enter_water, open_example, pass_circuit_3 }

with test_tabs

const sheet = css(".sheet")

fn water(tab: BrowserTab, room: Str) -> Int {
  tab.value("Water in {room}").to_int() else panic("the room has been measured")
}

// Scrolls to a room's handle, and returns where its middle is on the sheet. It's 22 pixels tall.
fn find_handle(tab: BrowserTab, room: Str) -> (F64, F64) {
  slider = "Flood line in {room}"
  tab.focus(slider)
  (track, origin) = (tab.bounding_box(slider), tab.bounding_box(sheet))
  height = tab.attribute(slider, "aria-valuenow")?.to_float() else panic("a handle has a height")
  share = min(height / 250.0, 1.0)
  (track.x - origin.x + 15.0, track.y - origin.y + 11.0 + (track.height - 22.0) * (1.0 - share))
}

// Holds a handle `grip` pixels below its middle, and drags it `down` by so many without letting go.
fn begin_drag(tab: BrowserTab, room: Str, grip: F64, down: F64) {
  (x, y) = find_handle(tab, room)
  tab.point_at(sheet, x, y + grip)
  tab.pointer_down()
  tab.point_at(sheet, x, y + grip + down)
}

fn drag_handle(tab: BrowserTab, room: Str, grip: F64, down: F64) {
  begin_drag(tab, room, grip, down)
  tab.pointer_up()
}

fn pixels_per_cm(tab: BrowserTab) -> F64 {
  tab.bounding_box(css("[data-room=\"3\"] .air")).height / 250.0
}

fn submerged_count(tab: BrowserTab) -> Int { tab.count(css(".marker[data-standing=submerged]")) }

test "a drag shows what the water would reach, and saves only when it's let go" {
  tab = open_example("Flood")
  begin_drag(tab, "Living room", 0.0, (48.0 - 200.0) * pixels_per_cm(tab))
  expect submerged_count(tab) == 5 and tab.value("Water in Living room") == "48"
  tab.pointer_up()
  expect tab.value("Water in Living room").to_int() is some(198..=202)
  expect tab.is_visible("12 affected, 5 still to resolve")
  tab.click("Undo")
  expect submerged_count(tab) == 3
  expect tab.attribute("Flood line in Living room", "aria-valuenow") == "48"
}

test "a press above the handle changes nothing" {
  tab = open_example("Flood")
  (x, y) = find_handle(tab, "Living room")
  tab.point_at(sheet, x, y - 140.0 * pixels_per_cm(tab))
  tab.pointer_down()
  tab.pointer_up()
  expect tab.value("Water in Living room") == "48"
}

test "the arrow keys move a flood line by a centimeter" {
  tab = open_example("Flood")
  tab.press_in("Flood line in Bedroom", "up")
  expect tab.value("Water in Bedroom") == "1"
}

fn open_on_touch_screen(width: Int, height: Int) -> BrowserTab {
  tab = open_blank_tab()
  tab.add_touch_screen()
  tab.resize(width, height)
  tab.visit("/")
  tab.click("Try the example")
  tab
}

test "a swipe from a handle scrolls a phone that's held sideways, and leaves the flood line" {
  set_time_limit(120s)
  tab = open_on_touch_screen(844, 390)
  pass_circuit_3(tab)
  tab.click("Flood")
  (x, y) = find_handle(tab, "Living room")
  tab.finger_down(sheet, x, y)
  top = tab.bounding_box(sheet).y
  tab.finger_move(sheet, x, y + 60.0)
  tab.finger_up()
  expect water(tab, "Living room") == 48 and tab.bounding_box(sheet).y > top + 30.0
  expect breakers(tab) == "Ready, Ready, Off, Off, Ready, Off"
}

test "a tap on a handle leaves the flood line" {
  set_time_limit(120s)
  tab = open_on_touch_screen(1024, 768)
  pass_circuit_3(tab)
  tab.click("Flood")
  (x, y) = find_handle(tab, "Living room")
  tab.finger_down(sheet, x, y + 10.0)
  tab.finger_up()
  expect water(tab, "Living room") == 48
  expect breakers(tab) == "Ready, Ready, Off, Off, Ready, Off"
}

test "a handle that's held below its middle and dragged up raises its flood line" {
  set_time_limit(120s)
  tab = open_example("Flood")
  tab.resize(1366, 768)
  pass_circuit_3(tab)
  tab.click("Flood")
  enter_water(tab, "Living room", "35")
  drag_handle(tab, "Living room", 8.0, -3.0)
  raised = water(tab, "Living room")
  expect 35 <= raised <= 45 and tab.is_visible("11 affected, 4 still to resolve")
  drag_handle(tab, "Living room", 8.0, -30.0)
  expect water(tab, "Living room") > raised
  enter_water(tab, "Cellar", "300")
  drag_handle(tab, "Cellar", 8.0, -3.0)
  expect water(tab, "Cellar") >= 300
  expect breakers(tab) == "Ready, Ready, Off, Off, Ready, Off"
}

test "a flood line at the top of its room goes back up by key" {
  tab = open_example("Flood")
  enter_water(tab, "Cellar", "300")
  for key in ["down", "up", "up"] { tab.press_in("Flood line in Cellar", key) }
  expect water(tab, "Cellar") == 301
}

test "the other keys move a flood line as they would any slider" {
  tab = open_example("Flood")
  heights = ["left", "right", "pageup", "pagedown", "end", "home", "down"].map(key => {
    tab.press_in("Flood line in Living room", key)
    water(tab, "Living room")
  })

  expect heights == [47, 48, 73, 48, 250, 0, 0]
}

test "a key with Ctrl, or a drag that loses the focus, leaves the flood line" {
  tab = open_example("Flood")
  slider = "Flood line in Living room"
  tab.press_in(slider, "ctrl+down")
  expect water(tab, "Living room") == 48
  begin_drag(tab, "Living room", 0.0, 20.0)
  expect tab.attribute(slider, "aria-valuenow")?.to_int() is some(0..48)
  tab.press("tab")
  expect tab.attribute(slider, "aria-valuenow") == "48"
  tab.pointer_up()
  expect water(tab, "Living room") == 48 and not tab.is_visible("Undo")
}

test "a drag goes on from a height that another tab has just saved, and a finger doesn't join in" {
  set_time_limit(120s)
  tab = open_example("Flood")
  begin_drag(tab, "Living room", 0.0, -10.0 * pixels_per_cm(tab))
  enter_water(open_tab("/houses/example/flood"), "Living room", "120")
  (x, y) = find_handle(tab, "Living room")
  tab.finger_down(sheet, x, y)
  tab.finger_move(sheet, x, y + 5.0)
  expect water(tab, "Living room") == 120
  tab.pointer_up()
  tab.finger_up()
  expect water(tab, "Living room") is 129..=131
}

// The gestures are drawn here and share one tab, since a tab for each would take minutes.
test "a flood line moves as far as a mouse does, and never for a finger" {
  set_time_limit(120s)
  (width, height) = each((844, 390), (1024, 768), (1366, 768))
  tab = open_on_touch_screen(width, height)
  cm_per_pixel = 1.0 / pixels_per_cm(tab)
  var draws = random.new(width)
  for _ in 0..20 {
    (start, grip) = (draws.below(251), F64(draws.below(21) - 10))
    down = F64((draws.below(13) - 6) * if draws.below(2) == 0 { 1 } else { 10 })
    enter_water(tab, "Living room", "{start}")
    if tab.is_visible("Dismiss") { tab.click("Dismiss") }
    if draws.below(2) == 0 {
      (x, y) = find_handle(tab, "Living room")
      tab.finger_down(sheet, x, y + grip)
      if down != 0.0 { tab.finger_move(sheet, x, y + grip + down) }
      tab.finger_up()
      expect water(tab, "Living room") == start
    } else {
      drag_handle(tab, "Living room", grip, down)
      wanted = max(F64(start) - down * cm_per_pixel, 0.0)
      expect (F64(water(tab, "Living room")) - wanted).abs() < 0.6
    }
  }
}
