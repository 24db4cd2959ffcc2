import ./fixtures { bedroom_light, cottage, counter_outlet, junction, kitchen, low_outlet }

fn causes(home: House) -> List<Cause?> {
  List.filled_by(4, at => cause(home, home.circuits[0], at))
}

test "water that stops short of every part affects nothing, even one on a dry floor" {
  expect causes(cottage(29)) == [none, none, none, none]
}

test "a submerged part affects what it feeds, and not its feeder or the next branch" {
  home = cottage(30)
  expect causes(home) == [none, :submerged, :fed_through(low_outlet), none]
  expect affected(home, home.circuits[0]) == [low_outlet, bedroom_light]
}

test "a submerged panel affects everything" {
  expect causes(cottage(149))[junction] is none
  expect causes(cottage(150)) == [:fed_by_panel, :submerged, :fed_through(low_outlet), :submerged]
}

test "the nearest submerged part is the one that's named" {
  expect causes(cottage(200))[bedroom_light] == :fed_through(low_outlet)
}

test "setting a room's water changes only that room" {
  var home = cottage(none)
  set_water(edit home, kitchen, 110)
  expect home == cottage(110)
  expect affected(home, home.circuits[0]) == [low_outlet, bedroom_light, counter_outlet]
}
