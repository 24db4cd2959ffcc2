import ./fixtures { bedroom_light, cottage, low_outlet, measure, minute, reading, work_on }
import ./readiness { Blocker }

fn pass_tests(edit home: House, at: u8) {
  measure(edit home, :insulation, 200.0, at)
  measure(edit home, :continuity, 0.3, at)
}

fn blockers(home: House) -> List<Blocker> { readiness.blockers(home, home.circuits[0]) }

test "a flooded circuit is ready once it has been repaired, checked and tested again" {
  var home = cottage(40)
  pass_tests(edit home, 1)
  expect blockers(home) == [:part(low_outlet, :submerged), :part(bedroom_light, :unchecked)]
  work_on(edit home, low_outlet, :replaced, 2)
  work_on(edit home, bedroom_light, :checked, 3)
  expect blockers(home) == [
    :test(:insulation, :outdated(reading(:insulation, 200.0, 1))),
    :test(:continuity, :outdated(reading(:continuity, 0.3, 1))),
  ]
  expect of(home).scope == :nothing
  pass_tests(edit home, 4)
  expect of(home) == Verdicts { scope: :full, ready: home.circuits, off: [] }
}

test "a circuit with no parts, or one that's held back, makes the request partial" {
  var home = cottage(0)
  pass_tests(edit home, 1)
  home.circuits.push(Circuit { ..home.circuits[0], id: 2, parts: [] })
  home.circuits.push(Circuit { ..home.circuits[0], id: 3, is_kept_off: true })
  expect of(home).scope == :partial
  expect of(home).off.map(it => readiness.blockers(home, it)) == [[:no_parts], [:held_back]]
}

test "a house with no circuits has none ready" {
  expect of(House { address: "2 Ferry Lane" }).scope == :nothing
}

test "the panel has to be placed, and replaced if it was under water" {
  var home = cottage(150)
  work_on(edit home, fixtures.junction, :disconnected, 1)
  pass_tests(edit home, 2)
  expect blockers(home) == [:panel(:submerged)]
  home.panel_replacements.push(minute(0))
  expect blockers(home) == []
  home.panel = none
  expect blockers(home) == [:panel(:unmeasured)]
}
