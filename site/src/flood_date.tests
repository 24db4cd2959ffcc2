// Nothing on a house's form can be from before its flood. A test's clock starts at nine, UTC, on
// 1 March 2027, so the example's flood was on 26 February.
import test_tabs { BrowserTab, css }
import ./steps { open_circuit, open_part, pass_tests }

with test_tabs

const too_early = "That's before the flood, which was on Feb 26, 2027."

fn replace_part(tab: BrowserTab, name: Str, typed: Str) {
  open_part(tab, name)
  tab.click("Replaced it")
  tab.type("Done at", typed)
  tab.click("Record it")
}

test "repairs that are typed with last year's date don't let older readings count" {
  tab = open_circuit("Water heater")
  pass_tests(tab)
  for name in ["Heater switch", "Water heater"] {
    replace_part(tab, name, "2026-03-01T09:20")
    expect tab.texts(css(".form-error")) == [too_early]
    tab.click("Cancel")
  }

  expect tab.texts(css(".part .badge")) == ["Submerged", "Submerged"]
  expect tab.is_visible("Must stay off")
}
