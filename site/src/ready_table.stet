// The evidence for each circuit that's to be restored: its latest repair, and the readings since.
import fields
import extra/data_table
import ./rules/house { Circuit, House, Reading, Test }
import ./rules/readings
import ./rules/repairs
import ./wording

data Row { id: Int, circuit: Text, repaired: Text, left_out: Text }
Row is fields.Fields

fn row_for(home: House, circuit: Circuit) -> Row {
  var cut_off = List<Text>()
  for at, part in circuit.parts {
    if repairs.cut_point(circuit, at) is not none { cut_off.push(part.name) }
  }

  Row {
    id: circuit.id,
    circuit: "{circuit.breaker} · {circuit.name}",
    repaired: repairs.latest_repair(home, circuit).map(wording.time) else "None",
    left_out: cut_off.join(", "),
  }
}

fn deciding_reading(home: House, circuit_id: Int, test: Test) -> Reading? {
  readings.outcome(home, try home.circuit(circuit_id), test).reading()
}

pub view ReadyTable(home: House, circuits: [Circuit]) {
  live rows = circuits.map(circuit => row_for(home, circuit))
  live columns = [
    data_table.column("circuit", "Circuit", sortable: false),
    data_table.column("repaired", "Latest repair", sortable: false),
  ].list()
    + Test.all.map(
      test => data_table.column(test.name, test.label, sortable: false, has_data: false)
    )
  live table = data_table.table(@rows, row => "{row.id}", @columns, is_paged: false)

  <data_table.Table table={@table} label="Circuits to restore" class="ready-circuits">
    view cell(row, field) {
      match Test.from_name(field) {
        some(test) => <Measured reading={deciding_reading(home, row.id, test)}/>
        none if field == "repaired" => <small>{row.repaired}</small>
        none => <div class="lines">
          <strong>{row.circuit}</strong>
          if not row.left_out.is_empty() { <small>"Left disconnected: {row.left_out}"</small> }
        </div>
      }
    }
  </data_table.Table>
}

view Measured(reading: Reading?) {
  <div class="lines">
    if reading is some(taken) {
      <strong>{wording.measurement(taken)}</strong>
      <small>{wording.time(taken.at)}</small>
    } else {
      <small>"No RCD"</small>
    }
  </div>
}
