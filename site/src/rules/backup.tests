import ./fixtures { cottage, low_outlet, measure, work_on }

test "a backup reads back as it was" {
  var home = cottage(40)
  work_on(edit home, low_outlet, :replaced, 1)
  measure(edit home, :insulation, 0.125, 2)
  expect decode(encode([home, cottage(none)])) == [home, cottage(none)]
}

test "a file that has been damaged is refused whole" {
  text = encode([cottage(0), cottage(40)])
  for (sound, damaged) in [
    (`"water":40`, `"water":-40`),
    (`"id":11`, `"id":10`),
    (`"depth":2`, `"depth":3`),
    (`"room":2`, `"room":9`),
    (`"houses"`, `"homes"`),
  ] {
    expect text.contains(sound) and decode(text.replace(sound, damaged)) is none
  }
}

test "a house that differs from the saved one is added beside it, but only once" {
  fresh = houses_to_add([cottage(40), cottage(50)], [cottage(40)])
  expect fresh == [House { ..cottage(50), address: "1 Ferry Lane (from a backup)" }]
  expect houses_to_add([cottage(50)], fresh) == []
}
