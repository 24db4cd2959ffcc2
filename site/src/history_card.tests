import test_tabs { css }
import ./rules/fixtures { first_version }
import ./steps { entries, open_circuit, open_saved, reasons }

with test_tabs

test "the history is newest first, and marks the reading from before the repair" {
  tab = open_circuit("Kitchen outlets")
  expect entries(tab) == [
    "Insulation resistance: 180 MΩ",
    "Ground continuity: 0.41 Ω",
    "RCD trip time: 28 ms",
    "Checked dry: Counter outlet",
    "Replaced: Dishwasher outlet",
    "Insulation resistance: 0.08 MΩ",
  ]
  expect tab.texts(css(".outdated .entry")) == ["Insulation resistance: 0.08 MΩ"]
}

test "striking out a repair needs a yes, and leaves its part unresolved" {
  tab = open_circuit("Kitchen outlets")
  tab.click("Strike out Replaced: Dishwasher outlet")
  tab.click("Cancel")
  expect tab.is_visible("Ready for power")
  tab.click("Strike out Replaced: Dishwasher outlet")
  tab.click("Strike it out")
  expect reasons(tab) == ["Dishwasher outlet was under water, and is still connected."]
}

test "a panel that the first version saved still counts once a mistaken one is struck out" {
  tab = open_saved(first_version, "flood")
  tab.click("Replaced…")
  tab.click("Record it")
  tab.click("Circuits")
  expect tab.count(css(".entry", text: "Replaced: Panel")) == 2
  tab.click(css("ol li:first-child button"))
  tab.click("Strike it out")
  tab.reload()
  expect tab.count(css(".entry", text: "Replaced: Panel")) == 1
  expect reasons(tab) == [
    "Insulation resistance hasn't been measured since the latest repair.",
    "Ground continuity hasn't been measured since the latest repair.",
  ]
}
