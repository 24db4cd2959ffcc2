import ./fixtures { at_clock, cottage, during, junction, measure, minute, reading, work_on }
import ./logbook { record_new_panel }
import ./readings

const junction_id = 10

test "the history is newest first, and striking out takes just one entry" {
  var home = cottage(0)
  measure(edit home, :insulation, 50.0, 2)
  measure(edit home, :insulation, 50.0, 2)
  work_on(edit home, junction, :replaced, 2)
  home.panel_replacements.push(minute(3))
  repair = Entry.work(junction_id, Work { action: :replaced, at: minute(2) })
  measured = Entry.reading(reading(:insulation, 50.0, 2))
  expect of(home, home.circuits[0]) == [:new_panel(minute(3)), repair, measured, measured]

  for entry in [repair, measured, :new_panel(minute(3))] { strike_out(edit home, 1, entry) }
  expect of(home, home.circuits[0]) == [measured]
  expect strike_out(edit home, 1, repair) fails :gone
}

test "striking out one new panel leaves the other, whichever was the mistake" {
  for mistake in [during(2), during(9)] {
    var home = cottage(0)
    measure(edit home, :insulation, 50.0, 5)
    record_new_panel(edit home, at_clock(minute(20), typed: during(8)))
    before = copy home
    record_new_panel(edit home, at_clock(minute(20), typed: mistake))
    strike_out(edit home, 1, :new_panel(mistake.latest))
    expect readings.outcome(home, home.circuits[0], :insulation) is :outdated(_) and home == before

    // Another tab may still be asking about the one that has gone.
    expect strike_out(edit home, 1, :new_panel(mistake.latest)) fails :gone
  }
}

test "a repair to a part that has moved away outdates older readings, until it's struck out" {
  var home = cottage(0)
  measure(edit home, :insulation, 50.0, 2)
  moved = MovedRepair { part_name: "Porch light", at: minute(2) }
  home.circuits[0].moved_repairs.push(moved)
  expect of(home, home.circuits[0]) == [:moved(moved), :reading(reading(:insulation, 50.0, 2))]
  expect readings.outcome(home, home.circuits[0], :insulation) is :outdated(_)

  strike_out(edit home, 1, :moved(moved))
  expect readings.outcome(home, home.circuits[0], :insulation) is :passed(_)
  expect strike_out(edit home, 1, :moved(moved)) fails :gone
}
