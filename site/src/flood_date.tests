// Nothing on a house's form can be from before its flood. A test's clock starts at nine, UTC, on
// 1 March 2027, so the example's flood was on 26 February.
import test_tabs { BrowserTab, css, open_blank_tab, open_tab, wait }
import time { Date }
import ./rules/fixtures { bedroom_light, cottage, low_outlet, utc }
import ./rules/house { Crew, House, Reading, Work }
import ./steps {
  correct, open_circuit, open_example, open_house, pass_tests, record_work, replace_part,
  rewired_box, standings,
}

with test_tabs

const too_early = "That's before the flood, which was on Feb 26, 2027."

test "repairs that are typed with last year's date don't let older readings count" {
  tab = open_circuit("Water heater")
  pass_tests(tab)
  for name in ["Heater switch", "Water heater"] {
    replace_part(tab, name, typed: "2026-03-01T09:20")
    expect tab.texts(css(".form-error")) == [too_early]
    tab.click("Cancel")
  }

  expect standings(tab) == ["Submerged", "Submerged"]
  expect tab.is_visible("Must stay off")
  replace_part(tab, "Water heater", typed: "2027-02-26T00:00")
  expect standings(tab) == ["Submerged", "Replaced"]
}

type Form = work | wired_in | readings | new_panel

// Fills in a form on the example's circuit 5, and sends it.
fn enter(tab: BrowserTab, form: Form, typed: Str) {
  tab.visit("/houses/example/circuits?circuit=5")
  match form {
    :work => replace_part(tab, "Freezer outlet", typed: typed)
    :wired_in =>
      record_work(tab, "Cellar junction", "Replaced it, and connected it again", typed: typed)
    :readings => {
      tab.type("Measured at", typed)
      pass_tests(tab)
    }
    :new_panel => {
      tab.click("Flood")
      tab.click("Replaced…")
      tab.type("Replaced at", typed)
      tab.click("Record it")
    }
  }
}

// Each row has a zone, and there the day before the example's flood, and the flood's own.
const zones: List<(Text, Int, Int)> = [
  ("UTC", 25, 26),
  ("Pacific/Auckland", 25, 26),
  ("Pacific/Honolulu", 24, 25),
]

test "every form refuses the last minute before the flood's day, in the device's zone, and not the first of it" {
  set_time_limit(120s)
  (zone, eve, day) = zones[each(0..zones.size)]
  tab = open_blank_tab()
  tab.set_time_zone(zone)
  tab.visit("/")
  tab.click("Try the example")
  for form in Form.all {
    wait(1s)
    saved = tab.stored_file("houses/example")
    enter(tab, form, "2027-02-{eve}T23:59")
    expect tab.texts(css(".form-error"))
      == ["That's before the flood, which was on Feb {day}, 2027."]
    wait(1s)
    expect tab.stored_file("houses/example") == saved

    // The junction was disconnected today, so a reconnection is still refused, for that reason.
    enter(tab, form, "2027-02-{day}T00:00")
    if form == :wired_in {
      expect tab.has_text(css(".form-error"), "It's recorded as disconnected after that time.")
    } else {
      wait(1s)
      expect tab.stored_file("houses/example") != saved
    }
  }
}

test "work for just now is refused too, on a device whose clock is set before the flood" {
  refusal = "That's before the flood, which was on Mar 2, 2027."
  tab = open_house(House { ..cottage(40), flood_date: Date.of(2027, 3, 2) }, "circuits")
  tab.click("Mark replaced: Part 11")
  expect tab.is_visible(refusal)
  tab.reload()
  correct(tab, "Part 13")
  tab.type("Fed from", "The breaker")
  tab.click(rewired_box)
  tab.click("Save")
  expect tab.texts(css(".form-error")) == [refusal] and tab.count(css(".entry")) == 0
}

const field = "Date of the flood"

fn set_date(tab: BrowserTab, date: Str) {
  tab.type(field, date)
  tab.focus("Inspector")
}

fn saved_date(tab: BrowserTab) -> Text {
  wait(1s)
  other = open_tab(tab.address())
  date = other.value(field)
  other.close()
  date
}

// It was saved with no flood date. Its circuit is ready, but one repair has last year's date.
fn older_house() -> House {
  var home = House {
    ..cottage(40),
    crew: Crew { electrician: "Sam", license: "E-1", inspector: "Ida" },
  }

  edit circuit = home.circuits[0]
  circuit.parts[low_outlet].work = [Work { action: :replaced, at: utc("2026-03-01T09:20") }]
  circuit.parts[bedroom_light].work = [Work { action: :checked, at: utc("2027-03-01T07:00") }]
  circuit.readings = [
    Reading { test: :insulation, value: 200.0, at: utc("2027-03-01T08:00") },
    Reading { test: :continuity, value: 0.2, at: utc("2027-03-01T08:00") },
  ]
  home
}

test "an older house keeps its verdict, is a draft, and takes a date once no entry is from before it" {
  set_time_limit(120s)
  tab = open_house(older_house(), "circuits")
  expect tab.is_visible("Ready for power")
  tab.click("Request")
  expect tab.is_disabled("Print the request") and tab.is_visible("Draft, not to be signed")
  expect not tab.is_visible("Electrician's signature and date")
  tab.click("enter the flood's date")
  expect tab.value(field) == ""
  set_date(tab, "2027-02-26")
  expect tab.has_text(
    css("form [class$=error]"),
    "That's after “Replaced: Part 11” on circuit 1, at Mar 1, 2026, 9:20",
  )
  expect saved_date(tab) == ""

  set_date(tab, "")
  tab.click("Circuits")
  tab.click("Strike out Replaced: Part 11")
  tab.click("Strike it out")
  tab.click("Job")
  set_date(tab, "2027-02-26")
  expect saved_date(tab) == "2027-02-26" and tab.count(css("form [class$=error]")) == 0
  set_date(tab, "2027-03-02")
  expect tab.is_visible("That time hasn't come yet.") and saved_date(tab) == "2027-02-26"
}

test "a flood date after a new panel's day is refused, and the refusal names the panel" {
  tab = open_example("Flood")
  tab.click("Replaced…")
  tab.type("Replaced at", "2027-02-27T09:00")
  tab.click("Record it")
  tab.click("Job")
  set_date(tab, "2027-02-28")
  expect tab.texts(css("form [class$=error]")) == [
    "That's after “Replaced: Panel”, at Feb 27, 2027, 9:00 AM. If that entry is a mistake, strike it out first.",
  ]
  expect saved_date(tab) == "2027-02-26"
  set_date(tab, "2027-02-27")
  expect saved_date(tab) == "2027-02-27"
}

test "the flood can be today, even with entries from today, and its date can be cleared" {
  tab = open_example("Job")
  expect tab.value(field) == "2027-02-26"
  set_date(tab, "2027-03-01")
  expect saved_date(tab) == "2027-03-01"
  set_date(tab, "")
  expect saved_date(tab) == ""
}

test "a date that's refused leaves nothing saved from the keys on the way to it" {
  tab = open_example("Job")
  tab.focus(field)
  for key in ["1", "2"] { tab.press(key) }
  tab.press("enter")
  expect tab.value(field) == "2027-12-26" and tab.is_visible("That time hasn't come yet.")
  expect saved_date(tab) == "2027-02-26"
}

test "a date that's half erased isn't taken to be blank" {
  tab = open_example("Job")
  tab.press_in(field, "backspace")
  tab.focus("Inspector")
  expect tab.count(css(".field-error")) == 1 and saved_date(tab) == "2027-02-26"
  tab.click("Request")
  expect tab.browser_messages() == ["The flood's date hasn't been saved. Leave anyway?"]
}
