// The evidence for each circuit that's ready: its latest repair, and the readings since.
import extra/data_table
import ./rules/house { Test }
import ./rules/sheet { Measured, ReadyCircuit }

pub view ReadyTable(rows: List<ReadyCircuit>, label: Str) {
  live columns = [
    data_table.column("circuit", "Circuit", sortable: false),
    data_table.column("repaired", "Latest repair", sortable: false),
  ].list()
    + Test.all.map(
      test => data_table.column(test.name, test.label, sortable: false, has_data: false)
    )
  live table = data_table.table(rows, row => row.circuit, @columns, is_paged: false)

  <data_table.Table table={@table} label={label} class="ready-circuits">
    view cell(row, field) {
      match Test.from_name(field) {
        some(test) => <Reading measured={row.readings.first_where(it => it.test == test)}/>
        none if field == "repaired" => <small>{row.repaired}</small>
        none => <div class="lines">
          <strong>{row.circuit}</strong>
          if not row.left_out.is_empty() { <small>"Left disconnected: {row.left_out}"</small> }
        </div>
      }
    }
  </data_table.Table>
}

view Reading(measured: read Measured?) {
  <div class="lines">
    if measured is some(taken) {
      <strong>{taken.value}</strong>
      <small>{taken.time}</small>
    } else {
      <small>"No RCD"</small>
    }
  </div>
}
