import ./fixtures { cottage, junction, measure, minute, reading, work_on }
import ./readings

const junction_id = 10

fn insulation(home: House) -> readings.Outcome {
  readings.outcome(home, home.circuits[0], :insulation)
}

test "a repair outdates a reading even if the clock has gone back, and the retest counts" {
  var home = cottage(0)
  measure(edit home, :insulation, 50.0, 30)
  record_work(edit home, 1, junction_id, :replaced, minute(10))
  expect insulation(home) is :outdated(_)

  at = time_of_reading(home, minute(10), none)
  record_readings(edit home, 1, [Reading { test: :insulation, value: 60.0, at }])
  expect insulation(home) is :passed(_)
}

test "a repair that's typed in outdates a reading from late in the same minute" {
  var home = cottage(0)
  record_readings(edit home, 1, [Reading { test: :insulation, value: 60.0, at: minute(5) + 50s }])
  record_work(edit home, 1, junction_id, :replaced, minute(20), typed: minute(4))
  expect insulation(home) is :passed(_)
  record_work(edit home, 1, junction_id, :replaced, minute(20), typed: minute(5))
  expect insulation(home) is :outdated(_)
}

test "a time that hasn't come is refused, since that reading would outlast later repairs" {
  expect time_of_reading(cottage(0), minute(5), minute(6)) fails :in_the_future
  expect time_of_work(cottage(0), minute(5), minute(6)) fails :in_the_future
  expect time_of_work(cottage(0), minute(5) + 9s, minute(5)) == minute(5) + 9s
}

test "the history is newest first, and striking out takes just one entry" {
  var home = cottage(0)
  measure(edit home, :insulation, 50.0, 2)
  measure(edit home, :insulation, 50.0, 2)
  work_on(edit home, junction, :replaced, 2)
  home.panel_replacements.push(minute(3))
  repair = Entry.work(junction_id, Work { action: :replaced, at: minute(2) })
  measured = Entry.reading(reading(:insulation, 50.0, 2))
  expect history(home, home.circuits[0]) == [:new_panel(minute(3)), repair, measured, measured]

  for entry in [repair, measured, :new_panel(minute(3))] { strike_out(edit home, 1, entry) }
  expect history(home, home.circuits[0]) == [measured]
  expect strike_out(edit home, 1, repair) fails :gone
}

test "an older panel that's entered late doesn't bring back readings from before the newest" {
  var home = cottage(0)
  measure(edit home, :insulation, 50.0, 5)
  record_new_panel(edit home, minute(20), minute(8))
  record_new_panel(edit home, minute(20), minute(2))
  expect insulation(home) is :outdated(_)
}

test "striking out one new panel leaves the other, whichever was the mistake" {
  for mistake in [minute(2), minute(9)] {
    var home = cottage(0)
    measure(edit home, :insulation, 50.0, 5)
    record_new_panel(edit home, minute(20), minute(8))
    before = copy home
    record_new_panel(edit home, minute(20), mistake)
    strike_out(edit home, 1, :new_panel(mistake + 59_999ms))
    expect insulation(home) is :outdated(_) and home == before

    // Another tab may still be asking about the one that has gone.
    expect strike_out(edit home, 1, :new_panel(mistake + 59_999ms)) fails :gone
  }
}
