import ./fixtures { bedroom_light, cottage, low_outlet, measure, reading, work_on }

fn insulation(home: House) -> Outcome { outcome(home, home.circuits[0], :insulation) }

test "a reading that's exactly at its limit passes" {
  expect is_within(reading(:insulation, 1.0, 0), 1.0)
  expect not is_within(reading(:insulation, 0.999, 0), 1.0)
  expect is_within(reading(:continuity, 0.5, 0), 0.5)
  expect not is_within(reading(:continuity, 0.501, 0), 0.5)
  expect not is_within(reading(:trip_time, 301.0, 0), 300.0)
}

test "the newest reading decides, whatever order they were entered in" {
  var home = cottage(0)
  expect insulation(home) == :untested
  measure(edit home, :insulation, 0.2, 5)
  measure(edit home, :insulation, 50.0, 4)
  expect insulation(home) == :failed(reading(:insulation, 0.2, 5))
  measure(edit home, :insulation, 60.0, 5)
  expect insulation(home) == :failed(reading(:insulation, 0.2, 5))
  measure(edit home, :insulation, 70.0, 6)
  expect insulation(home) == :passed(reading(:insulation, 70.0, 6))
}

test "a repair outdates the readings up to its own time, and a check doesn't" {
  var home = cottage(40)
  measure(edit home, :insulation, 50.0, 5)
  work_on(edit home, low_outlet, :replaced, 4)
  work_on(edit home, bedroom_light, :checked, 6)
  expect insulation(home) is :passed(_)
  work_on(edit home, low_outlet, :disconnected, 5)
  expect insulation(home) == :outdated(reading(:insulation, 50.0, 5))
}

test "nothing passes until the inspector has given a limit" {
  var home = cottage(0)
  home.limits.insulation = none
  measure(edit home, :insulation, 999.0, 1)
  expect insulation(home) is :no_limit(_)
}

test "a trip time is needed if the circuit has an RCD, or if one was measured" {
  var home = cottage(0)
  expect not needs(home.circuits[0], :trip_time)
  expect needs(Circuit { ..home.circuits[0], has_rcd: true }, :trip_time)
  measure(edit home, :trip_time, 900.0, 1)
  expect needs(home.circuits[0], :trip_time)
}
