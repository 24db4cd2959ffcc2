import ./backup
import ./cover
import ./fixtures {
  after_flood, at_clock, bedroom, cottage, flood_day, issue, kitchen, low_outlet, minute,
  signed_cottage, work_on,
}
import ./history
import ./house { Action, Circuit, Height }
import ./logbook { Measurement }
import ./outdating
import ./readiness
import ./repairs
import ./timing { Day }

const passes = [
  Measurement { test: :insulation, value: 50.0 },
  Measurement { test: :continuity, value: 0.2 },
]

const low_outlet_to_2 = Move { part_id: 11, from: 1, to: 2 }

fn named(name: Str, feeder: Int? = none) -> PartFields {
  PartFields { kind: :outlet, room: kitchen, height: 30, feeder, name }
}

fn outline(circuit: Circuit) -> List<Text> {
  circuit.parts.map(part => "{"-".repeat(part.depth)}{part.name}")
}

// Its two circuits are alike, and ready.
fn twins() -> House {
  var home = signed_cottage()
  home.circuits[1].is_kept_off = false
  home
}

fn are_ready(home: House) -> List<Bool> { home.circuits.map(it => readiness.is_ready(home, it)) }

test "a part takes its branch to a feeder on another circuit, and is corrected on the way" {
  var home = twins()
  fields = PartFields { kind: :switch, room: bedroom, height: 7, feeder: 11, name: " " }
  expect move_part(edit home, low_outlet_to_2, fields) == "Bedroom switch"
  expect outline(home.circuits[0]) == ["Part 10", "-Part 13"]
  expect outline(home.circuits[1])
    == ["Part 10", "-Part 11", "--Part 12", "--Bedroom switch", "---Part 12 2", "-Part 13"]
  moved = home.circuits[1].parts[3]
  expect (moved.kind, moved.spot) == (:switch, Spot { room: bedroom, height: 7 })
}

test "only a name that's taken gets a number, and never one that another moved part has" {
  for (typed, fed, names) in [
    ("Part 11", "Part 11 2", ["Part 11 3", "-Part 11 2"]),
    ("Lamp", "Lamp", ["Lamp 2", "-Lamp"]),
    ("Part 12", "Part 12", ["Part 12 2", "-Part 12 3"]),
    ("Stays behind", "Part 11", ["Stays behind", "-Part 11 2"]),
  ] {
    var home = twins()
    (home.circuits[0].parts[2].name, home.circuits[0].parts[3].name) = (fed, "Stays behind")
    expect move_part(edit home, low_outlet_to_2, named(typed)) == names[0]
    expect outline(home.circuits[1])[4..] == names.map(name => "{name}")
  }
}

test "a move is refused whole if anything that it names has gone, or the clock is before the flood" {
  var home = twins()
  for (move, fields) in [
    (Move { part_id: 9, from: 1, to: 2 }, named("")),
    (Move { part_id: 11, from: 9, to: 2 }, named("")),
    (Move { part_id: 11, from: 1, to: 9 }, named("")),
    (low_outlet_to_2, named("", feeder: 9)),
    (low_outlet_to_2, PartFields { ..named(""), room: 9 }),
  ] {
    expect move_part(edit home, move, fields) fails :gone
    expect rewire_part(edit home, move, fields, after_flood(minute(9))) fails :gone
    expect home == twins()
  }

  flood = Day { ..flood_day(), began: minute(50) }
  too_early = When { clock: minute(9), typed: none, flood }
  expect rewire_part(edit home, low_outlet_to_2, named(""), too_early) fails :before_the_flood(_)
  expect home == twins()
}

test "readings from before a repair still don't count once the repaired part has moved away" {
  var home = twins()
  work_on(edit home, each(low_outlet, fixtures.bedroom_light), :replaced, 4)
  _ = move_part(edit home, low_outlet_to_2, named(""))
  expect are_ready(home) == [false, false]
  logbook.record_readings(edit home, 1, passes, after_flood(minute(5)))
  expect are_ready(home) == [true, false]
}

test "striking out a mistaken repair that a part left behind leaves its others to count" {
  var home = twins()
  for at in [4, 5] { work_on(edit home, low_outlet, :replaced, u8(at)) }
  _ = move_part(edit home, low_outlet_to_2, named(""))
  history.strike_out(edit home, 1, :moved(MovedRepair { part_name: "Part 11", at: minute(5) }))
  expect repairs.latest_repair(home, home.circuits[0]) == minute(4)
}

test "a correction that moves no repair leaves both circuits covered, and a rewiring neither" {
  var home = twins()
  issue(edit home)
  (move, fields) = (Move { part_id: 12, from: 1, to: 2 }, PartFields { ..named(""), room: bedroom })
  var corrected = copy home
  _ = move_part(edit corrected, move, fields)
  expect not outdating.is_out_of_date(corrected)

  // The clock has gone back to before the readings.
  _ = rewire_part(edit home, move, fields, after_flood(minute(1)))
  expect are_ready(home) == [false, false]
  for id in [1, 2] {
    logbook.record_readings(edit home, id, passes, after_flood(minute(9)))
  }

  expect home.circuits.map(it => cover.lapses(home, it)) == [[:repairs_changed], [:repairs_changed]]
}

test "a correction that moves a repair ends the cover of both, though their readings still count" {
  var home = twins()
  issue(edit home)
  _ = move_part(edit home, low_outlet_to_2, named(""))
  expect home.circuits.map(it => cover.lapses(home, it)) == [[:repairs_changed], [:repairs_changed]]
}

test "a rewiring within a circuit is a repair to that circuit alone" {
  var home = twins()
  rewire_in_place(edit home, 1, 11, named("Part 11", feeder: 13), after_flood(minute(9)))
  expect outline(home.circuits[0]) == ["Part 10", "-Part 13", "--Part 11", "---Part 12"]
  expect home.circuits[0].parts[2].work.last() == Work { action: :rewired, at: minute(9) }
  expect are_ready(home) == [false, true]
}

type Slot = Int where 0 <= it <= 11
data Step { part: Slot, feeder: Slot?, goes_back: Bool, is_rewired: Bool, first: Action? }

// The model knows a part by its height, since a move may change its id and its name.
data Known { circuit: Int, feeder: Height?, work: List<Action> }

fn known_parts(home: House) -> Map<Height, Known> {
  var found = Map<Height, Known>()
  for number, circuit in home.circuits {
    for at, part in circuit.parts {
      expect not found.has(part.spot.height)
      found[part.spot.height] = Known {
        circuit: number,
        feeder: wiring.feeder(circuit.parts, at).map(from => circuit.parts[from].spot.height),
        work: part.work.map(it => it.action),
      }
    }
  }

  found
}

fn is_fed_through(model: Map<Height, Known>, part: Height, through: Height) -> Bool {
  part == through or (model[part].feeder is some(above) and is_fed_through(model, above, through))
}

test "any run of moves agrees with a plain map of parts" (steps: List<Step>) {
  var home = cottage(0)
  home.circuits = List.filled_by(3, number => {
    var circuit = Circuit { ..home.circuits[0], id: number + 1, breaker: number + 1 }
    for at, edit part in circuit.parts {
      part.spot = Spot { room: kitchen, height: 4 * number + at }
    }

    circuit
  })

  var model = known_parts(home)
  for number, step in steps {
    clock = minute(0) + 1m * number
    from = model[step.part].circuit
    to = (from + if step.goes_back { 2 } else { 1 }) % 3
    part = copy (home.circuits[from].parts.first_where(it => it.spot.height == step.part)
      else panic("lost"))
    if step.first is some(action) {
      logbook.record_work(edit home, from + 1, part.id, action, at_clock(clock))
      model[step.part].work.push(action)
    }

    feeder = copy home.circuits[to].parts.first_where(it => it.spot.height == step.feeder)
    move = Move { part_id: part.id, from: from + 1, to: to + 1 }
    fields = PartFields { ..named(part.name, feeder: feeder?.id), height: step.part }
    was_repaired = repairs.latest_repair(home, home.circuits[from])
    if step.is_rewired {
      _ = rewire_part(edit home, move, fields, at_clock(clock + 1s))
      model[step.part].work.push(:rewired)
    } else {
      _ = move_part(edit home, move, fields)
    }

    model[step.part].feeder = feeder?.spot.height
    for height in model.keys() {
      if is_fed_through(model, height, step.part) { model[height].circuit = to }
    }

    expect known_parts(home) == model
    expect repairs.latest_repair(home, home.circuits[from])
      == if step.is_rewired { some(clock + 1s) } else { was_repaired }
    expect home.circuits.all(it => Set.of(it.parts.map(each => each.name)).size == it.parts.size)
  }

  // A backup is refused unless its ids and depths are sound.
  expect backup.decode(backup.encode([home])) == [home]
}
