// Puts a house's request into words, as the house is now.
import locale
import ./affected_table
import ./rules/house { Circuit, House, Test }
import ./rules/issuing
import ./rules/readiness
import ./rules/readings
import ./rules/repairs
import ./rules/request { Scope }
import ./rules/sheet { Fact, Measured, OffCircuit, Particular, ReadyCircuit, Sheet }
import ./wording { numbers }

// A preview has no time.
pub fn of(home: House, issued_at: Moment? = none) -> Sheet {
  scope = request.of(home).scope
  asked = issuing.listed_as(home, :asked)
  already_on = issuing.listed_as(home, :already_on)
  off = issuing.listed_as(home, :kept_off)
  Sheet {
    scope,
    title: title(scope),
    issued_at: issued_at.map(wording.time) else "",
    summary: if already_on.is_empty() {
      summary_with_none_on(asked, off)
    } else {
      summary_with_some_on(asked, already_on, off)
    },
    notes: notes(home),
    particulars: particulars(home),
    to_restore: asked.map(circuit => ready_circuit(home, circuit)),
    already_on: already_on.map(circuit => ready_circuit(home, circuit)),
    off: off.map(circuit => off_circuit(home, circuit)),
    affected: affected_table.rows_of(home),
  }
}

table title(scope: Scope) -> Str {
  :full    => "Request for full reconnection"
  :partial => "Request for partial reconnection"
  :nothing => "Not ready for reconnection"
}

fn summary_with_none_on(asked: [Circuit], off: [Circuit]) -> Text {
  if asked.is_empty() { return "No circuit is ready, so the supply must stay off." }
  if off.is_empty() { return "Please restore the supply to every circuit." }
  "Please restore the supply to {numbers(asked)} only, and keep {numbers(off)} off."
}

fn summary_with_some_on(asked: [Circuit], already_on: [Circuit], off: [Circuit]) -> Text {
  var text = if asked.is_empty() {
    "No more circuits are to be restored."
  } else {
    "Please restore the supply to {numbers(asked)}."
  }

  text += " The supply to {numbers(already_on)} is already on."
  if not off.is_empty() { text += " Keep {numbers(off)} off." }
  text
}

fn notes(home: House) -> List<Text> {
  earlier = home.requests.last() else return []
  freed = issuing.labels_to_take_off(home)
  labels = match freed.size {
    0 => "No label comes off."
    1 => "The label on {numbers(freed)} comes off."
    else => "The labels on {numbers(freed)} come off."
  }

  ["This replaces request {earlier.number}, of {earlier.sheet.issued_at}.", labels]
}

fn particulars(home: House) -> List<Fact> {
  flood_lines = home.rooms.map(room => "{room.name}: {wording.flood_line(room.water)}")
  limits = Test.all.map(test => "{test.label}: {wording.limit(home, test)}")
  [
    fact(home, :address),
    fact(home, :meter),
    Fact { label: "Panel", text: home.panel.map(spot => wording.place(home, spot)) else "" },
    fact(home, :electrician),
    fact(home, :license),
    fact(home, :inspector),
    Fact { label: "Date of the flood", text: home.flood_date.map(day => locale.date(day)) else "" },
    Fact { label: "Flood lines", text: flood_lines.join(" · "), is_long: true },
    Fact { label: "The inspector's limits", text: limits.join(" · "), is_long: true },
  ]
}

fn fact(home: House, particular: Particular) -> Fact {
  Fact { label: particular.label, text: particular.of(home) }
}

fn ready_circuit(home: House, circuit: Circuit) -> ReadyCircuit {
  var cut_off = List<Text>()
  for at, part in circuit.parts {
    if repairs.cut_point(circuit, at) is not none { cut_off.push(part.name) }
  }

  deciding = Test.all.filter_map(test => readings.outcome(home, circuit, test).reading())
  ReadyCircuit {
    circuit: wording.heading(circuit),
    repaired: repairs.latest_repair(home, circuit).map(wording.time) else "None",
    left_out: cut_off.join(", "),
    readings: deciding.map(it => Measured {
      test: it.test,
      value: wording.measurement(it),
      time: wording.time(it.at),
    }),
  }
}

fn off_circuit(home: House, circuit: Circuit) -> OffCircuit {
  reasons = readiness.blockers(home, circuit).map(it => wording.reason(home, circuit, it))
  OffCircuit { circuit: wording.heading(circuit), reasons }
}
