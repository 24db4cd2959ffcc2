// Compares requests and switching with a plain model, through any run of changes to a house.
// The model takes readiness from the rules, and knows a circuit by a name that's never used again.
import ./fixtures { after_flood, during, minute, sheet_for, signed_cottage }
import ./history
import ./house { Circuit, House }
import ./issuing
import ./logbook { Measurement }
import ./outdating
import ./readiness
import ./survey { CircuitFields }
import ./switching

type Deed =
  | issue
  | switch_on
  | switch_off
  | repair_now
  | repair_before_tests
  | strike_out_repair
  | new_panel_before_tests
  | retest
  | hold_or_release
  | renumber
  | correct_details
  | remove
  | add

data Step { deed: Deed, on_last: Bool }
type Steps = List<Step> where it.size <= 12

// `repairs` has a number for each repair, which is the same for two that were typed alike.
data Wire { breaker: Int, repairs: List<Int> = [], panels: Int = 0 }

data Model {
  wires: Map<Text, Wire> = Map(),
  on: List<Text> = [],
  listed: Map<Text, Wire> = Map(),
  allowed: List<Text> = [],
  labelled: List<Text> = [],
  panels: Int = 0,
  issued: Int = 0,
  details: (Text, Text) = ("1 Ferry Lane", ""),  // The address and the meter number.
  printed: (Text, Text) = ("", ""),
}

fn Model.covers(self, home: House, circuit: Circuit) -> Bool {
  was = @listed.get(circuit.name) else return false
  now = @wires.get(circuit.name) else panic("the model has every circuit")
  @allowed.has(circuit.name)
    and readiness.is_ready(home, circuit)
    and (was.breaker, was.repairs.sorted(), was.panels)
      == (now.breaker, now.repairs.sorted(), @panels)
}

fn Model.is_out_of_date(self, home: House) -> Bool {
  @issued > 0
    and (@listed.keys().sorted() != @wires.keys().sorted()
      or @printed != @details
      or @wires.any((name, wire) => @listed.get(name)?.breaker != wire.breaker)
      or home.circuits.any(it => @allowed.has(it.name) and not @covers(home, it)))
}

fn Model.shows(self, home: House, circuit: Circuit) -> Str {
  if @on.has(circuit.name) {
    return if @covers(home, circuit) { "Live" } else { "Switch off now" }
  }

  if @covers(home, circuit) { return "Requested" }
  if readiness.is_ready(home, circuit) { "Ready" } else { "Off" }
}

fn names(circuits: [Circuit]) -> List<Text> { circuits.map(it => "{it.name}") }

fn try_to_issue(edit home: House, edit model: Model, clock: Moment) {
  ready = names(home.circuits.filter(it => readiness.is_ready(home, it)))
  asked = ready.filter(name => not model.on.has(name))
  sheet = sheet_for(home)
  if home.circuits.any(it => model.shows(home, it) == "Switch off now") {
    expect issuing.issue(edit home, clock, sheet) fails :switch_off_first
  } else if asked.is_empty() and not model.is_out_of_date(home) {
    expect issuing.issue(edit home, clock, sheet) fails :asks_for_nothing
  } else {
    expect names(issuing.labels_to_take_off(home)) == asked.filter(it => model.labelled.has(it))
    issuing.issue(edit home, clock, sheet)
    lines = home.requests[model.issued].lines
    expect lines.filter(it => it.listing == :asked).map(it => "{it.name}") == asked
    model.labelled += names(home.circuits).filter(name => not ready.has(name))
    model.listed = Map.of(
      model.wires.map((name, wire) => (name, wire)),
      ((name, wire)) => (name, Wire { ..wire, panels: model.panels }),
    )
    (model.allowed, model.issued, model.printed) = (ready, model.issued + 1, model.details)
  }
}

// A new circuit is a copy of the cottage's first, so it could be taken for one that was removed.
fn add(edit home: House, edit model: Model, name: Text) {
  breaker = (home.circuits.map(it => it.breaker % 100).max() else 0) + 1
  id = survey.save_circuit(edit home, none, CircuitFields { breaker, name, has_rcd: false })
  edit circuit = home.circuit(id) else panic("it was just added")
  circuit = Circuit { ..signed_cottage().circuits[0], id, breaker, name }
  model.wires[name] = Wire { breaker }
}

fn take_step(edit home: House, edit model: Model, step: Step, number: Int) {
  clock = minute(100) + 1m * number
  (just_now, before_tests) = (after_flood(clock), after_flood(clock, typed: during(1)))
  if step.deed == :issue { return try_to_issue(edit home, edit model, clock) }
  if step.deed == :add or home.circuits.is_empty() { return add(edit home, edit model, "{number}") }

  circuit = copy home.circuits[if step.on_last { home.circuits.size - 1 } else { 0 }]
  (id, name) = (circuit.id, "{circuit.name}")
  var wire = copy (model.wires.get(name) else panic("the model has every circuit"))
  var fields = CircuitFields {
    breaker: circuit.breaker,
    name,
    has_rcd: false,
    is_kept_off: circuit.is_kept_off,
  }

  match step.deed {
    :issue | :add => {}
    :switch_on if model.covers(home, circuit) => {
      switching.switch_on(edit home, [id], clock)
      model.on.push(name)
    }
    :switch_on => expect switching.switch_on(edit home, [id], clock) fails :not_covered
    :switch_off => {
      switching.switch_off(edit home, id, clock)
      model.on.retain(it => it != name)
    }
    :repair_now => {
      logbook.record_work(edit home, id, 10, :replaced, just_now)
      wire.repairs.push(number)
    }
    :repair_before_tests => {
      logbook.record_work(edit home, id, 10, :replaced, before_tests)
      wire.repairs.push(-1)
    }
    :strike_out_repair => if circuit.parts[0].work.first() is some(work) {
      history.strike_out(edit home, id, :work(10, work))
      _ = wire.repairs.remove(0)
    }
    :new_panel_before_tests => {
      logbook.record_new_panel(edit home, before_tests)
      model.panels += 1
    }
    :retest => {
      passes = [
        Measurement { test: :insulation, value: 50.0 },
        Measurement { test: :continuity, value: 0.2 },
      ]
      logbook.record_readings(edit home, id, passes, just_now)
    }
    :hold_or_release => fields.is_kept_off = not fields.is_kept_off
    :renumber => fields.breaker = (fields.breaker + 100) % 200
    :correct_details if step.on_last => {
      home.meter = if home.meter == "" { "K21" } else { "" }
      model.details.1 = home.meter
    }
    :correct_details => {
      home.address = if home.address == "1 Ferry Lane" { "7 Ferry Lane" } else { "1 Ferry Lane" }
      model.details.0 = home.address
    }
    :remove if model.on.has(name) =>
      expect survey.remove_circuit(edit home, id) fails :circuit_is_live
    :remove => {
      survey.remove_circuit(edit home, id)
      _ = model.wires.swap_remove(name)
      return
    }
  }

  _ = survey.save_circuit(edit home, id, fields)
  model.wires[name] = Wire { ..wire, breaker: fields.breaker }
}

// Few random runs would get as far as a live circuit, so each begins with one.
const opening: List<Deed> = [:add, :add, :add, :hold_or_release, :issue]

fn follow(steps: [Step]) {
  var home = House { ..signed_cottage(), circuits: [] }, model = Model {}
  first =
    opening.map(deed => Step { deed, on_last: true }) + [Step { deed: :switch_on, on_last: false }]
  for number, step in first + steps {
    earlier = copy home.requests
    take_step(edit home, edit model, step, number)
    expect home.requests.size == model.issued and home.requests[..earlier.size] == earlier
    expect outdating.is_out_of_date(home) == model.is_out_of_date(home)
    for circuit in home.circuits {
      expect switching.power(home, circuit).label == model.shows(home, circuit)
    }
  }
}

test "requests and switching follow the model through a long job" (steps: Steps) { follow(steps) }

test "requests and switching follow the model through any three steps and a request" {
  set_time_limit(120s)
  choices = Deed.all.flat_map(deed => [false, true].map(on_last => Step { deed, on_last }))
  for first in choices {
    for second in choices {
      for third in choices {
        follow([first, second, third, Step { deed: :issue, on_last: false }])
      }
    }
  }
}
