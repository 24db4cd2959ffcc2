import test_tabs { css }
import ./steps { open_example }

with test_tabs

test "a panel that turns out to have been in the water has to be replaced" {
  tab = open_example("Flood")
  tab.click("Correct its place")
  tab.type("Room", "Cellar")
  tab.click("Save")
  expect tab.texts(css(".panel p, .panel .badge")) == ["Submerged", "Cellar, 150 cm up"]
  expect tab.is_visible("19 affected, 12 still to resolve")
  tab.click("Replaced…")
  tab.click("Record it")
  expect tab.texts(css(".panel .badge")) == ["Replaced"]
  expect tab.is_visible("19 affected, 11 still to resolve")
}

test "a new panel outdates every reading, and can't be dated in the future" {
  tab = open_example("Flood")
  tab.click("Replaced…")
  tab.type("Replaced at", "2999-01-01T09:00")
  tab.click("Record it")
  expect tab.is_visible("That time hasn't come yet.")
    and tab.has_text(css("main"), "Partial reconnection")
  tab.type("Replaced at", "")
  tab.click("Record it")
  expect tab.is_visible("No circuit is ready")
}
