import ./fixtures { bedroom_light, cottage, junction, kitchen, low_outlet, minute, work_on }

fn standings(home: House) -> List<Standing> {
  List.filled_by(4, at => standing(home, home.circuits[0], at))
}

test "replacing a submerged part leaves what it feeds to be checked" {
  var home = cottage(40)
  expect standings(home) == [:dry, :submerged, :unchecked, :dry]
  work_on(edit home, low_outlet, :replaced, 1)
  expect standings(home) == [:dry, :replaced, :unchecked, :dry]
  work_on(edit home, bedroom_light, :checked, 2)
  expect standings(home) == [:dry, :replaced, :checked, :dry]
}

test "a check stops counting if the part turns out to have been under water" {
  var home = cottage(160)
  work_on(edit home, junction, :checked, 1)
  expect standings(home)[junction] == :checked
  flood.set_water(edit home, kitchen, 200)
  expect standings(home)[junction] == :submerged
}

test "a disconnection covers its whole branch, until it's reconnected" {
  var home = cottage(40)
  work_on(edit home, low_outlet, :disconnected, 5)
  work_on(edit home, low_outlet, :reconnected, 4)
  expect standings(home) == [:dry, :disconnected, :disconnected, :dry]
  work_on(edit home, low_outlet, :reconnected, 5)
  expect standings(home) == [:dry, :submerged, :unchecked, :dry]
}

test "a room that hasn't been measured isn't taken to be dry" {
  expect standings(cottage(none)) == [:unmeasured, :unmeasured, :dry, :unmeasured]
}

test "the latest repair goes by time, and counts the panel but not a check" {
  var home = cottage(40)
  expect latest_repair(home, home.circuits[0]) is none
  work_on(edit home, junction, :replaced, 7)
  work_on(edit home, low_outlet, :replaced, 3)
  work_on(edit home, bedroom_light, :checked, 9)
  expect latest_repair(home, home.circuits[0]) == minute(7)
  home.panel_replacements = [minute(8), minute(2)]
  expect latest_repair(home, home.circuits[0]) == minute(8)
}
