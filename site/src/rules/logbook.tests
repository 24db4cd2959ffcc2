import time
import ./fixtures { at_clock, cottage, during, junction, measure, minute }
import ./timing { TypedTime }

const junction_id = 10

fn insulation(home: House) -> readings.Outcome {
  readings.outcome(home, home.circuits[0], :insulation)
}

fn read_meter(edit home: House, value: Amount, clock: Moment, typed: TypedTime? = none) {
  measured = Measurement { test: :insulation, value }
  record_readings(edit home, 1, [measured], at_clock(clock, typed: typed))
}

fn is_cut_off(home: House) -> Bool { repairs.is_disconnected(home.circuits[0].parts[junction]) }

test "a repair outdates a reading even if the clock has gone back, and the retest counts" {
  var home = cottage(0)
  measure(edit home, :insulation, 50.0, 30)
  record_work(edit home, 1, junction_id, :replaced, at_clock(minute(10)))
  expect insulation(home) is :outdated(_)

  read_meter(edit home, 60.0, minute(10))
  expect insulation(home) is :passed(_)
}

test "a repair that's typed in outdates a reading from late in the same minute" {
  var home = cottage(0)
  read_meter(edit home, 60.0, minute(5) + 50s)
  record_work(edit home, 1, junction_id, :replaced, at_clock(minute(20), typed: during(4)))
  expect insulation(home) is :passed(_)
  record_work(edit home, 1, junction_id, :replaced, at_clock(minute(20), typed: during(5)))
  expect insulation(home) is :outdated(_)
}

test "a time that hasn't come is refused, since that reading would outlast later repairs" {
  var home = cottage(0)
  expect read_meter(edit home, 60.0, minute(5), typed: during(6)) fails :in_the_future
  to_come = at_clock(minute(5), typed: during(6))
  expect record_work(edit home, 1, junction_id, :replaced, to_come) fails :in_the_future
  record_work(edit home, 1, junction_id, :replaced, at_clock(minute(5) + 9s, typed: during(5)))
  expect repairs.latest_repair(home, home.circuits[0]) == minute(5) + 9s
}

test "an older panel that's entered late doesn't bring back readings from before the newest" {
  var home = cottage(0)
  measure(edit home, :insulation, 50.0, 5)
  record_new_panel(edit home, at_clock(minute(20), typed: during(8)))
  record_new_panel(edit home, at_clock(minute(20), typed: during(2)))
  expect insulation(home) is :outdated(_)
}

test "a typed failure outweighs a pass from its own minute, but not one from the next" {
  var home = cottage(0)
  read_meter(edit home, 60.0, minute(5) + 10s)
  read_meter(edit home, 0.1, minute(20), typed: during(4))
  expect insulation(home) is :passed(_)
  read_meter(edit home, 0.1, minute(20), typed: during(5))
  expect insulation(home) is :failed(_)
  read_meter(edit home, 60.0, minute(20), typed: during(6))
  expect insulation(home) is :passed(_)
}

test "a typed reading is judged by the limit of the day, and a retest just now settles it" {
  var home = cottage(0)
  read_meter(edit home, 60.0, minute(5) + 10s)
  read_meter(edit home, 2.0, minute(5) + 20s, typed: during(5))
  expect insulation(home) is :passed(_)
  home.limits.insulation = 5.0
  expect insulation(home) is :failed(_)
  read_meter(edit home, 60.0, minute(5) + 20s)
  expect insulation(home) is :passed(_)
}

test "a typed disconnection doesn't undo a reconnection from its own minute" {
  var home = cottage(0)
  record_work(edit home, 1, junction_id, :reconnected, at_clock(minute(5) + 50s))
  record_work(edit home, 1, junction_id, :disconnected, at_clock(minute(20), typed: during(5)))
  expect not is_cut_off(home)
  record_work(edit home, 1, junction_id, :disconnected, at_clock(minute(20), typed: during(6)))
  expect is_cut_off(home)
}

test "a typed reconnection undoes a disconnection from its own minute, and is refused before it" {
  var home = cottage(0)
  record_work(edit home, 1, junction_id, :disconnected, at_clock(minute(5) + 50s))
  earlier = at_clock(minute(20), typed: during(4))
  expect record_work(edit home, 1, junction_id, :reconnected, earlier) fails :cut_off_since
  expect is_cut_off(home)
  record_work(edit home, 1, junction_id, :reconnected, at_clock(minute(20), typed: during(5)))
  expect not is_cut_off(home)
}

test "what's typed after the clock has gone back isn't put before what's on the form" {
  var home = cottage(0)
  record_work(edit home, 1, junction_id, :disconnected, at_clock(minute(70)))
  read_meter(edit home, 60.0, minute(71))
  var retested = copy home
  read_meter(edit retested, 0.1, minute(20), typed: during(19))
  expect insulation(retested) is :failed(_)

  record_work(edit home, 1, junction_id, :reconnected, at_clock(minute(20), typed: during(19)))
  expect not is_cut_off(home) and insulation(home) is :outdated(_)
}

test "if the clock is set before the flood, an entry for just now is never dated before it" {
  flood = Day { date: time.date(minute(10)), began: minute(10) }
  var home = House { ..cottage(0), flood_date: flood.date }
  too_early = When { clock: minute(9), typed: none, flood }
  expect record_work(edit home, 1, junction_id, :checked, too_early) fails :before_the_flood(_)
  measure(edit home, :insulation, 50.0, 30)
  record_work(edit home, 1, junction_id, :replaced, too_early)
  expect insulation(home) is :outdated(_)
}

test "a flood date is refused if a new panel, or the start of some typed work, is before it" {
  flood = Day { date: time.date(minute(10)), began: minute(10) }
  var home = House { ..cottage(0), circuits: [], panel_replacements: [minute(12), minute(9)] }
  expect set_flood_date(edit home, flood, minute(20)) fails :after_new_panel(_)

  home = cottage(0)
  home.circuits[0].parts[junction].work = [
    Work { action: :checked, at: minute(11), not_before: minute(9) },
  ]
  expect set_flood_date(edit home, flood, minute(20)) fails :after_entry(_, _)
}
