import time
import ./fixtures { flood_day, issue, junction, minute, signed_cottage, work_on }
import ./logbook
import ./survey
import ./timing { Day }

fn powers(home: House) -> List<Power> { home.circuits.map(it => power(home, it)) }

fn switched_on() -> House {
  var home = signed_cottage()
  issue(edit home)
  switch_on(edit home, [1], minute(101))
  home
}

test "only covered circuits are switched on, and one that isn't stops them all" {
  var home = signed_cottage()
  expect powers(home) == [:ready, :off]
  expect switch_on(edit home, [1], minute(99)) fails :not_covered
  issue(edit home)
  home.circuits[1].is_kept_off = false
  expect switch_on(edit home, [1, 2], minute(101)) fails :not_covered
  expect switch_on(edit home, [1, 3], minute(101)) fails :gone
  expect powers(home) == [:requested, :ready]
  for _ in 0..2 { switch_on(edit home, [1], minute(101)) }
  expect powers(home) == [:on, :ready]
  expect home.circuits[0].switchings == [Switching { is_on: true, at: minute(101) }]
}

test "a live circuit that has lost its cover can be switched off, and not on again" {
  var home = switched_on()
  work_on(edit home, junction, :replaced, 1)
  expect powers(home) == [:must_go_off, :off] and to_switch_off(home) == [home.circuits[0]]
  switch_off(edit home, 1, minute(102))
  expect powers(home) == [:ready, :off] and to_switch_off(home) == []
  expect switch_on(edit home, [1], minute(103)) fails :not_covered
}

test "a clock that's from before the flood doesn't stop a switching off, or put it out of order" {
  var home = switched_on()
  switch_off(edit home, 1, Moment.epoch())
  expect powers(home) == [:requested, :off]
  expect home.circuits[0].switchings.map(it => it.at) == [minute(101), minute(101)]
}

test "a live circuit can't be removed until it's switched off" {
  var home = switched_on()
  expect survey.remove_circuit(edit home, 1) fails :circuit_is_live
  switch_off(edit home, 1, minute(102))
  survey.remove_circuit(edit home, 1)
  expect home.circuits.map(it => it.id) == [2]
}

test "a switching, which can't be struck out, doesn't stop the flood's date from being corrected" {
  var home = switched_on()
  for edit circuit in home.circuits { (circuit.parts, circuit.readings) = ([], []) }
  later = flood_day().began + 48h
  logbook.set_flood_date(edit home, Day { date: time.date(later), began: later }, later)
  expect home.flood_date == time.date(later)
}
