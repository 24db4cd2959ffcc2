// Puts a house's request into words, as the house is now.
import locale
import ./affected_table
import ./rules/house { Circuit, House, Test }
import ./rules/readiness
import ./rules/readings
import ./rules/repairs
import ./rules/request { Request, Scope }
import ./rules/sheet { Fact, Measured, OffCircuit, ReadyCircuit, Sheet }
import ./wording

pub fn of(home: House) -> Sheet {
  asked = request.of(home)
  Sheet {
    scope: asked.scope,
    title: title(asked.scope),
    summary: summary(asked),
    particulars: particulars(home),
    to_restore: asked.ready.map(circuit => ready_circuit(home, circuit)),
    off: asked.off.map(circuit => off_circuit(home, circuit)),
    affected: affected_table.rows_of(home),
  }
}

table title(scope: Scope) -> Str {
  :full    => "Request for full reconnection"
  :partial => "Request for partial reconnection"
  :nothing => "Not ready for reconnection"
}

fn summary(asked: Request) -> Text {
  match asked.scope {
    :full => "Please restore the supply to every circuit."
    :partial =>
      "Please restore the supply to {numbers(asked.ready)} only, and keep {numbers(asked.off)} off."
    :nothing => "No circuit is ready, so the supply must stay off."
  }
}

fn numbers(circuits: [Circuit]) -> Text {
  noun = if circuits.size == 1 { "circuit" } else { "circuits" }
  "{noun} {locale.list(circuits.map(circuit => "{circuit.breaker}"))}"
}

fn particulars(home: House) -> List<Fact> {
  flood_lines = home.rooms.map(room => "{room.name}: {wording.flood_line(room.water)}")
  limits = Test.all.map(test => "{test.label}: {wording.limit(home, test)}")
  [
    Fact { label: "Address", text: home.address },
    Fact { label: "Meter", text: home.meter },
    Fact { label: "Panel", text: home.panel.map(spot => wording.place(home, spot)) else "" },
    Fact { label: "Electrician", text: home.crew.electrician },
    Fact { label: "License", text: home.crew.license },
    Fact { label: "Inspector", text: home.crew.inspector },
    Fact { label: "Date of the flood", text: home.flood_date.map(day => locale.date(day)) else "" },
    Fact { label: "Flood lines", text: flood_lines.join(" · "), is_long: true },
    Fact { label: "The inspector's limits", text: limits.join(" · "), is_long: true },
  ]
}

fn heading(circuit: Circuit) -> Text { "{circuit.breaker} · {circuit.name}" }

fn ready_circuit(home: House, circuit: Circuit) -> ReadyCircuit {
  var cut_off = List<Text>()
  for at, part in circuit.parts {
    if repairs.cut_point(circuit, at) is not none { cut_off.push(part.name) }
  }

  deciding = Test.all.filter_map(test => readings.outcome(home, circuit, test).reading())
  ReadyCircuit {
    circuit: heading(circuit),
    repaired: repairs.latest_repair(home, circuit).map(wording.time) else "None",
    left_out: cut_off.join(", "),
    readings: deciding.map(it => Measured {
      test: it.test,
      value: wording.measurement(it),
      time: wording.time(it.at),
    }),
  }
}

fn off_circuit(home: House, circuit: Circuit) -> OffCircuit {
  reasons = readiness.blockers(home, circuit).map(it => wording.reason(home, circuit, it))
  OffCircuit { circuit: heading(circuit), reasons }
}
