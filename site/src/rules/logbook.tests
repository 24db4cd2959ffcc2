import ./fixtures { cottage, junction, measure, minute }
import ./readings

const junction_id = 10

fn insulation(home: House) -> readings.Outcome {
  readings.outcome(home, home.circuits[0], :insulation)
}

test "a repair outdates a reading even if the clock has gone back, and the retest counts" {
  var home = cottage(0)
  measure(edit home, :insulation, 50.0, 30)
  record_work(edit home, 1, junction_id, :replaced, minute(10))
  expect insulation(home) is :outdated(_)

  at = time_of_reading(home, minute(10), none)
  record_readings(edit home, 1, [Reading { test: :insulation, value: 60.0, at }])
  expect insulation(home) is :passed(_)
}

test "a repair that's typed in outdates a reading from late in the same minute" {
  var home = cottage(0)
  record_readings(edit home, 1, [Reading { test: :insulation, value: 60.0, at: minute(5) + 50s }])
  record_work(edit home, 1, junction_id, :replaced, minute(20), typed: minute(4))
  expect insulation(home) is :passed(_)
  record_work(edit home, 1, junction_id, :replaced, minute(20), typed: minute(5))
  expect insulation(home) is :outdated(_)
}

test "a time that hasn't come is refused, since that reading would outlast later repairs" {
  expect time_of_reading(cottage(0), minute(5), minute(6)) fails :in_the_future
  expect time_of_work(cottage(0), minute(5), minute(6)) fails :in_the_future
  expect time_of_work(cottage(0), minute(5) + 9s, minute(5)) == minute(5) + 9s
}

test "an older panel that's entered late doesn't bring back readings from before the newest" {
  var home = cottage(0)
  measure(edit home, :insulation, 50.0, 5)
  record_new_panel(edit home, minute(20), minute(8))
  record_new_panel(edit home, minute(20), minute(2))
  expect insulation(home) is :outdated(_)
}
