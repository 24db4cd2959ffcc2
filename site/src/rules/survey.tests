import ./fixtures { bedroom, cottage, kitchen, low_outlet, work_on }

fn outlet(feeder: Int?) -> PartFields {
  PartFields { kind: :outlet, room: kitchen, height: 20, feeder, name: " " }
}

fn outline(home: House) -> List<Text> {
  home.circuits[0].parts.map(part => "{"-".repeat(part.depth)}{part.name}")
}

test "rooms need different names, and one that has wiring can't be removed" {
  var home = cottage(0)
  expect save_room(edit home, none, RoomFields {
    name: "kitchen ",
    floor: :ground,
    water: 5,
  }) fails :room_name_taken

  save_room(edit home, kitchen, RoomFields { name: "Kitchen", floor: :ground, water: 40 })
  expect home == cottage(40)

  save_room(edit home, none, RoomFields { name: "Porch", floor: :ground, water: 5 })
  expect home.rooms[2] == Room { id: 3, name: "Porch", floor: :ground, water: 5 }
  place_panel(edit home, Spot { room: 3, height: 100 })
  expect remove_room(edit home, 3) fails :room_in_use
  expect remove_room(edit home, bedroom) fails :room_in_use
  place_panel(edit home, Spot { room: kitchen, height: 150 })
  remove_room(edit home, 3)
  expect home == cottage(40)
}

test "circuits are kept in breaker order, with one to a breaker" {
  var home = cottage(0)
  lights = CircuitFields { breaker: 1, name: "Lights", has_rcd: true }
  expect save_circuit(edit home, none, lights) fails :breaker_taken
  expect save_circuit(edit home, 1, CircuitFields { ..lights, breaker: 7 }) == 1
  expect save_circuit(edit home, none, lights) == 2
  expect home.circuits.map(it => (it.id, it.parts.size)) == [(2, 0), (1, 4)]
}

test "a new part goes under its feeder, with a name of its own" {
  var home = cottage(0)
  _ = add_part(edit home, 1, outlet(11))
  _ = add_part(edit home, 1, outlet(none))
  expect outline(home)
    == ["Part 10", "-Part 11", "--Part 12", "--Kitchen outlet", "-Part 13", "Kitchen outlet 2"]
  expect add_part(edit home, 1, outlet(99)) fails :gone
}

test "a part takes its branch and its work to a new feeder, but can't feed itself" {
  var home = cottage(0)
  work_on(edit home, low_outlet, :replaced, 1)
  expect change_part(edit home, 1, 11, outlet(12)) fails :feeds_itself
  change_part(edit home, 1, 11, outlet(13))
  expect outline(home) == ["Part 10", "-Part 13", "--Kitchen outlet", "---Part 12"]
  expect remove_part(edit home, 1, 11) fails :part_has_work
  remove_part(edit home, 1, 13)
  expect outline(home) == ["Part 10", "-Kitchen outlet", "--Part 12"]
}
