// The list of every part that the flood affected, with why, and what has been done about it.
import extra/data_table
import ./badges { StandingBadge }
import ./rules/affected_list
import ./rules/house { House }
import ./rules/sheet { AffectedPart }
import ./wording

pub fn rows_of(home: House) -> List<AffectedPart> {
  affected_list.of(home).map(item => row_for(home, item))
}

fn row_for(home: House, item: affected_list.Item) -> AffectedPart {
  standing = affected_list.standing(home, item)
  match item {
    :panel => {
      spot = home.panel else panic("an affected panel has been placed")
      AffectedPart {
        id: "panel",
        name: "Panel",
        circuit_id: none,
        breaker: none,
        place: wording.place(home, spot),
        cause: wording.under_water(home, spot),
        standing,
      }
    }
    :part(circuit_at, at) => {
      circuit = home.circuits[circuit_at]
      part = circuit.parts[at]
      AffectedPart {
        id: "{circuit.id}-{part.id}",
        name: part.name,
        circuit_id: circuit.id,
        breaker: circuit.breaker,
        place: wording.place(home, part.spot),
        cause: wording.cause(home, circuit, at) else panic("an affected part has a cause"),
        standing,
      }
    }
  }
}

// On paper there's no `house_key`, and the rows neither sort nor link to their circuits.
pub view AffectedTable(rows: List<AffectedPart>, house_key: Str? = none) {
  live is_sortable = house_key is not none
  live columns = [
    data_table.column("name", "Part", sortable: @is_sortable),
    data_table.column("breaker", "Circuit", sortable: @is_sortable, width: 90),
    data_table.column("place", "Where", sortable: @is_sortable),
    data_table.column("cause", "Why it's affected", sortable: false),
    data_table.column("standing", "Now", sortable: @is_sortable, width: 140),
  ]
  live table = data_table.table(rows, row => row.id, @columns, is_paged: false)

  <data_table.Table
    table={@table}
    label="Affected parts"
    empty="No recorded part is at or below a flood line."
    class="affected"
  >
    view cell(row, field) {
      match field {
        "name" if house_key is some(key) and row.circuit_id is some(id) => <a
          class="row-link"
          href="/houses/{key}/circuits?circuit={id}"
        >
          {row.name}
        </a>
        "standing" => <StandingBadge standing={row.standing}/>
        "breaker" => if row.breaker is some(number) { "{number}" } else { "All" }
        else => "{@table.cell_text(row, field)}"
      }
    }
  </data_table.Table>
}
