import ./fixtures { minute, sheet_for, signed_cottage }

const cottage_sheet = sheet_for(signed_cottage())

test "requests are numbered from 1, and each lists every circuit as it was then" {
  var home = signed_cottage()
  issue(edit home, minute(10), cottage_sheet)
  home.circuits[1].is_kept_off = false
  issue(edit home, minute(20), cottage_sheet)
  expect home.requests.map(it => (it.number, it.at)) == [(1, minute(10)), (2, minute(20))]
  expect home.requests.map(it => it.lines.map(line => line.listing))
    == [[:asked, :kept_off], [:asked, :asked]]
}

test "a draft isn't issued" {
  var home = signed_cottage()
  home.crew.license = " "
  expect missing_details(home) == [:license]
  expect issue(edit home, minute(10), cottage_sheet) fails :draft
}

test "a request for nothing is issued only to replace one that's out of date" {
  var home = signed_cottage()
  home.circuits[0].is_kept_off = true
  expect issue(edit home, minute(10), cottage_sheet) fails :asks_for_nothing
  home.circuits[0].is_kept_off = false
  issue(edit home, minute(10), cottage_sheet)
  home.circuits[0].is_kept_off = true
  issue(edit home, minute(20), cottage_sheet)
  expect issue(edit home, minute(30), cottage_sheet) fails :asks_for_nothing
}

test "a live circuit is listed as already on, and stops a request while it isn't covered" {
  var home = signed_cottage()
  issue(edit home, minute(10), cottage_sheet)
  switching.switch_on(edit home, [1], minute(11))
  expect obstacle(home) == :asks_for_nothing
  (home.circuits[0].breaker, home.circuits[1].is_kept_off) = (7, false)
  expect issue(edit home, minute(20), cottage_sheet) fails :switch_off_first
  home.circuits[0].breaker = 1
  issue(edit home, minute(20), cottage_sheet)
  expect home.requests[1].lines.map(line => line.listing) == [:already_on, :asked]
  expect home.circuits.all(circuit => cover.is_covered(home, circuit))
}

test "a label comes off if any earlier request kept its circuit off, and not only the last" {
  var home = signed_cottage()
  issue(edit home, minute(10), cottage_sheet)
  expect labels_to_take_off(home) == []
  home.circuits[1].is_kept_off = false
  issue(edit home, minute(20), cottage_sheet)
  expect labels_to_take_off(home) == [home.circuits[1]]
  switching.switch_on(edit home, [2], minute(21))
  expect labels_to_take_off(home) == []
}
