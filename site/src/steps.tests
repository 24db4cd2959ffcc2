// Steps that several screens' tests take.
import json
import test_tabs { BrowserTab, css, open_tab, wait }
import ./rules/house { House }

pub fn open_example(step: Str) -> BrowserTab {
  tab = open_tab("/")
  tab.click("Try the example")
  tab.click(step)
  tab
}

// Opens one of a house's screens, as if the house had been saved on an earlier visit.
pub fn open_house(home: House, screen: Str) -> BrowserTab { open_saved(json.encode(home), screen) }

pub fn open_saved(saved: Str, screen: Str) -> BrowserTab {
  tab = open_tab("/houses/test/{screen}")
  tab.store_file("houses/test", saved.bytes)
  tab.reload()
  tab
}

// Returns each row of a table as one line, with a bar between its cells.
pub fn rows(tab: BrowserTab, table: Str, columns: Size) -> List<Text> {
  tab.texts(css("{table} tbody td")).chunks(columns).list().map(cells => cells.join(" | "))
}

pub fn load_backup(tab: BrowserTab, contents: [u8]) {
  tab.add_file("houses.json", "application/json", contents)
  tab.type(css("input[type=file]"), "houses.json")
}

// Goes to Job, and changes one of its fields.
pub fn enter_detail(tab: BrowserTab, field: Str, text: Str) {
  tab.click("Job")
  tab.type(field, text)
  tab.press("enter")
}

pub fn add_room(tab: BrowserTab, name: Str, water: Str) {
  tab.click("Add a room")
  tab.type("Name", name)
  tab.type("Water height in cm", water)
  tab.click("Save")
}

pub fn enter_water(tab: BrowserTab, room: Str, water: Str) {
  tab.type("Water in {room}", water)
  tab.press("enter")
}

pub fn open_circuit(name: Str) -> BrowserTab {
  tab = open_example("Circuits")
  tab.click(css(".breaker .name", text: name))
  tab
}

pub fn title(tab: BrowserTab) -> Text { tab.texts(css(".circuit-title")).join(", ") }

pub fn parts(tab: BrowserTab) -> List<Text> { tab.texts(css(".part-name")) }

// Returns the parts that have this many others between them and the breaker.
pub fn at_depth(tab: BrowserTab, depth: Int) -> List<Text> {
  tab.texts(css("[aria-level=\"{depth + 1}\"] .part-name"))
}

pub fn entries(tab: BrowserTab) -> List<Text> { tab.texts(css(".entry")) }

pub fn reasons(tab: BrowserTab) -> List<Text> { tab.texts(css(".verdict .reason")) }

pub fn open_part(tab: BrowserTab, name: Str) { tab.click(css(".part-name", text: name)) }

pub fn record_work(tab: BrowserTab, name: Str, choice: Str, typed: Str? = none) {
  open_part(tab, name)
  tab.click(choice)
  if typed is some(time) { tab.type("Done at", time) }
  tab.click("Record it")
}

pub fn replace_part(tab: BrowserTab, name: Str, typed: Str? = none) {
  record_work(tab, name, "Replaced it", typed: typed)
}

pub fn correct(tab: BrowserTab, name: Str) {
  open_part(tab, name)
  tab.click("Correct this part")
}

pub const name_field = "Name Leave this blank to name it after its room."
pub const rewired_box = "I changed the wiring itself, so it needs new tests"

pub fn begin_move(tab: BrowserTab, name: Str, circuit: Str, feeder: Str? = none) {
  correct(tab, name)
  tab.type("Circuit", circuit)
  if feeder is some(chosen) { tab.type("Fed from", chosen) }
}

pub fn save_as_correction(tab: BrowserTab) {
  tab.click(rewired_box)
  tab.click("Save")
}

pub fn add_circuit(tab: BrowserTab, name: Str, number: Int? = none) {
  tab.click("Add a circuit")
  tab.type("Name", name)
  if number is some(chosen) { tab.type("Breaker number", "{chosen}") }
  tab.click("Save")
}

pub fn renumber(tab: BrowserTab, number: Int) {
  tab.click("Edit the circuit")
  tab.type("Breaker number", "{number}")
  tab.click("Save")
}

pub fn remove_circuit(tab: BrowserTab) {
  for button in ["Edit the circuit", "Remove", "Remove it"] { tab.click(button) }
}

pub fn standings(tab: BrowserTab) -> List<Text> { tab.texts(css(".part .badge")) }

pub fn pass_tests(tab: BrowserTab, continuity: Str = "0.4") {
  tab.type("New Insulation resistance", "200")
  tab.type("New Ground continuity", continuity)
  tab.click("Record readings")
}

// Passes the example's circuit 3, which then has only its flooded outlet to keep it off.
pub fn pass_circuit_3(tab: BrowserTab) {
  choose_circuit(tab, "Living room outlets")
  tab.type("New RCD trip time", "25")
  pass_tests(tab, continuity: "0.2")
}

pub fn issue_request(tab: BrowserTab) {
  tab.click("Request")
  if tab.count(css("[role=tab]")) > 0 { tab.click("Preview of the next") }
  tab.click("Issue the request")
  tab.click("Issue it")
}

// Returns what the request on the screen says above its particulars, after any mark.
pub fn request_head(tab: BrowserTab) -> List<Text> {
  tab.texts(css(".paper > .mark strong, .paper h2, .reference, .summary, .note"))
}

// Goes to Request, and returns why the latest is out of date.
pub fn changes(tab: BrowserTab) -> List<Text> {
  tab.click("Request")
  tab.texts(css(".out-of-date li"))
}

pub fn has_signature_lines(tab: BrowserTab) -> Bool {
  tab.is_visible("Electrician's signature and date")
}

pub fn choose_circuit(tab: BrowserTab, name: Str) {
  tab.click("Circuits")
  tab.click(css(".breaker .name", text: name))
}

// Opens the example, issues its request, and switches on circuits 1, 2 and 5.
pub fn first_stage() -> BrowserTab {
  tab = open_example("Request")
  issue_request(tab)
  tab.click("Circuits")
  tab.click("Mark all switched on")
  tab
}

// After the first stage, passes circuit 4, and issues a request for it ten minutes later.
pub fn second_stage() -> BrowserTab {
  tab = first_stage()
  choose_circuit(tab, "Upstairs outlets")
  pass_tests(tab, continuity: "0.2")
  expect breakers(tab) == "Live, Live, Off, Ready, Live, Off"
  choose_circuit(tab, "Upstairs outlets")
  expect not tab.is_visible("Mark switched on") and not tab.is_visible("Mark all switched on")
  wait(10m)
  issue_request(tab)
  tab
}

// Goes to Circuits, and returns what the breakers show.
pub fn breakers(tab: BrowserTab) -> Text {
  tab.click("Circuits")
  tab.texts(css(".breaker .state")).join(", ")
}
