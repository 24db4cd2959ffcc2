import time
import ./fixtures {
  cottage, first_version, issue, low_outlet, measure, minute, signed_cottage, work_on,
}
import ./house { Address, Height, MovedRepair }
import ./switching

fn in_its_second_stage() -> House {
  var home = signed_cottage()
  home.panel_replacements = [minute(1)]
  home.circuits[0].moved_repairs = [MovedRepair { part_name: "Porch light", at: minute(1) }]
  issue(edit home)
  switching.switch_on(edit home, [1], minute(101))
  home.circuits[1].is_kept_off = false
  issue(edit home)
  home
}

test "a backup reads back as it was" {
  var home = cottage(40)
  work_on(edit home, low_outlet, :replaced, 1)
  measure(edit home, :insulation, 0.125, 2)
  home.flood_date = time.date(minute(0))
  home.panel_replacements = [minute(4), minute(3)]
  home.circuits[0].parts[low_outlet].work[0].not_before = minute(0)
  home.circuits[0].readings[0].not_after = minute(3)
  expect decode(encode([home, cottage(none)])) == [home, cottage(none)]
}

test "a backup from the first version keeps its new panel, and all else" {
  var home = cottage(40)
  (home.meter, home.crew.inspector, home.limits.trip_time) = ("K21", "Ida", none)
  home.rooms.truncate(1)
  home.panel_replacements = [minute(4)]
  home.circuits[0].parts.truncate(1)
  home.circuits[0].parts[0].spot.height = 30
  work_on(edit home, 0, :replaced, 2)
  measure(edit home, :insulation, 200.0, 3)
  measure(edit home, :continuity, 0.3, 3)
  expect decode("\{\"houses\":[{first_version}]}") == [home]
}

test "a file that has been damaged is refused whole" {
  text = encode([cottage(0), cottage(40)])
  for (sound, damaged) in [
    (`"water":40`, `"water":-40`),
    (`"id":11`, `"id":10`),
    (`"depth":2`, `"depth":3`),
    (`"room":2`, `"room":9`),
    (`"panel":{"room":1`, `"panel":{"room":9`),
    (`"id":2,"name":"Bedroom"`, `"id":1,"name":"Hall","floor":"ground"},{"id":2,"name":"Bedroom"`),
    (`"circuits":[`, `"circuits":[{"id":1,"breaker":2,"name":"Lights"},`),
    (`"circuits":[`, `"circuits":[{"id":2,"breaker":1,"name":"Lights"},`),
    (`"houses"`, `"homes"`),
    (`"depth":2`, `"depht":2`),
  ] {
    expect text.contains(sound) and decode(text.replace(sound, damaged)) is none
  }
}

test "a file in which any one name has been damaged is refused" {
  var home = cottage(40)
  work_on(edit home, low_outlet, :replaced, 1)
  measure(edit home, :insulation, 0.125, 2)
  home.circuits[0].parts[low_outlet].work[0].not_before = minute(0)
  home.circuits[0].readings[0].not_after = minute(3)
  for text in [encode([home, in_its_second_stage()]), "\{\"houses\":[{first_version}]}"] {
    expect decode(text) is not none
    for at in 0..text.size {
      if text.bytes[at..].starts_with(`":`) {
        expect decode("{text[..at - 1]}X{text[at..]}") is none
      }
    }
  }
}

test "requests and switchings read back as they were, unless their numbers have been damaged" {
  text = encode([in_its_second_stage()])
  expect decode(text) == [in_its_second_stage()]
  for (sound, damaged) in [(`"number":2`, `"number":1`), (`"circuit_id":2`, `"circuit_id":1`)] {
    expect text.contains(sound) and decode(text.replace(sound, damaged)) is none
  }
}

test "a house that differs from the saved one is added beside it, but only once" {
  fresh = houses_to_add([cottage(40), cottage(50)], [cottage(40)])
  expect fresh == [House { ..cottage(50), address: "1 Ferry Lane (from a backup)" }]
  expect houses_to_add([cottage(50)], fresh) == []
}

fn at(address: Address, water: Height) -> House { House { ..cottage(water), address } }

test "a copy takes the first ending that's free, in place of any that it came with" {
  saved = [at("1 Ferry Lane", 1), at("1 ferry lane (from a backup 2)", 2)]
  found = [
    at("1 Ferry Lane", 3),
    at("1 Ferry Lane", 4),
    at("1 Ferry Lane (from a backup)", 5),
    at("1 Ferry Lane (from a backup 9)", 6),
  ]
  expect houses_to_add(found, saved) == [
    at("1 Ferry Lane (from a backup)", 3),
    at("1 Ferry Lane (from a backup 3)", 4),
    at("1 Ferry Lane (from a backup 4)", 5),
    at("1 Ferry Lane (from a backup 9)", 6),
  ]
}

test "a device with no houses gets a backup's copies with the addresses that they had" {
  found = [at("1 Ferry Lane (from a backup)", 2), at("1 Ferry Lane", 1)]
  expect houses_to_add(found, []) == found
}

test "a house isn't taken to be here because one at another address is just like it" {
  found = [at("1 Ferry Lane (flat 2)", 1), at("3 Ferry Lane (from a backup)", 1)]
  expect houses_to_add(found, [at("1 Ferry Lane", 1)]) == found
}

test "a house is still taken to be here after a part has been added to it and removed" {
  expect houses_to_add([cottage(40)], [House { ..cottage(40), retired_id: 14 }]) == []
}
