import ./fixtures {
  after_flood, during, issue, junction, low_outlet, minute, requested_cottage, signed_cottage,
}
import ./history
import ./house { Action, MovedRepair }
import ./logbook
import ./outdating { changes, is_out_of_date }
import ./survey { PartFields }

fn why(home: House) -> List<Lapse> { lapses(home, home.circuits[0]) }

fn type_work(edit home: House, position: Int, action: Action, at: u8) {
  id = home.circuits[0].parts[position].id
  logbook.record_work(edit home, 1, id, action, after_flood(minute(200), typed: during(at)))
}

fn strike_out_latest(edit home: House, position: Int) {
  part = copy home.circuits[0].parts[position]
  history.strike_out(edit home, 1, :work(part.id, part.work[part.work.size - 1]))
}

test "a request covers just the circuits that it asked for, even once another is ready" {
  expect why(signed_cottage()) == [:not_requested] and not is_out_of_date(signed_cottage())
  var home = requested_cottage()
  home.circuits[1].is_kept_off = false
  expect home.circuits.map(it => lapses(home, it)) == [[], [:not_requested]]
  expect not is_out_of_date(home)
}

test "a repair ends the cover even if the readings still count, until it's struck out" {
  var home = requested_cottage()
  type_work(edit home, junction, :checked, 1)
  expect why(home) == []
  type_work(edit home, junction, :replaced, 1)
  expect why(home) == [:repairs_changed] and changes(home) == [:uncovered(home.circuits[0])]
  strike_out_latest(edit home, junction)
  expect why(home) == [] and not is_out_of_date(home)
}

test "a new panel ends the cover, whatever its date" {
  var home = requested_cottage()
  logbook.record_new_panel(edit home, after_flood(minute(200), typed: during(0)))
  expect why(home) == [:repairs_changed]
}

test "a repair to a part that has moved away ends the cover" {
  var home = requested_cottage()
  home.circuits[0].moved_repairs.push(MovedRepair { part_name: "Porch light", at: minute(0) })
  expect why(home) == [:repairs_changed]
}

test "a repair that's entered again, struck out, or swapped for another ends the cover" {
  var home = signed_cottage()
  type_work(edit home, junction, :replaced, 1)
  issue(edit home)
  type_work(edit home, junction, :replaced, 1)
  expect why(home) == [:repairs_changed]
  for _ in 0..2 { strike_out_latest(edit home, junction) }
  expect why(home) == [:repairs_changed]
  type_work(edit home, low_outlet, :replaced, 1)
  expect why(home) == [:repairs_changed]
  strike_out_latest(edit home, low_outlet)
  type_work(edit home, junction, :replaced, 1)
  expect why(home) == []
}

test "a correction that only puts the repaired parts in another order leaves the cover" {
  var home = signed_cottage()
  type_work(edit home, fixtures.counter_outlet, :replaced, 1)
  issue(edit home)
  fields = PartFields {
    kind: :outlet,
    room: fixtures.kitchen,
    height: 30,
    feeder: 13,
    name: "Moved",
  }

  survey.change_part(edit home, 1, 11, fields)
  expect repairs_of(home, home.circuits[0]) != home.requests[0].lines[0].repairs
  expect why(home) == []
}

test "a circuit isn't covered while it has another number, or isn't ready" {
  var home = requested_cottage()
  (home.circuits[0].breaker, home.circuits[0].is_kept_off) = (7, true)
  expect why(home) == [:renumbered(1), :not_ready(:held_back)]
  home.circuits[0] = Circuit { ..home.circuits[0], breaker: 1, is_kept_off: false, name: "Renamed" }
  expect why(home) == []
}
