// The first screen: every house on this device, and how far along each one is.
import fields
import icons { Icon }
import router
import extra/data_table
import widgets/toasts
import widgets/tooltips
import ./backup_buttons { BackupButtons }
import ./badges { ScopeBadge }
import ./houses
import ./new_house { NewHouseDialog }
import ./rules/house { Height, House }
import ./rules/outdating
import ./rules/request { Scope }
import ./rules/switching
import ./rules/tally
import ./welcome { Welcome }
import ./wording

data Row {
  key: Text,
  address: Text,
  deepest: Height?,
  open: Int,
  ready: Int,
  circuits: Int,
  live_count: Int,
  must_switch_off: Bool,
  scope: Scope,
  is_out_of_date: Bool,
}

Row is fields.Fields

fn row_for(key: Str, home: House) -> Row {
  (figures, verdicts) = (tally.of(home), request.of(home))
  Row {
    key,
    address: home.address,
    deepest: figures.deepest,
    open: figures.open,
    ready: verdicts.ready.size,
    circuits: home.circuits.size,
    live_count: home.circuits.count(switching.is_live),
    must_switch_off: not switching.to_switch_off(home).is_empty(),
    scope: verdicts.scope,
    is_out_of_date: outdating.is_out_of_date(home),
  }
}

pub view HouseList() at "/" {
  var is_adding = false

  <title>"Floodline"</title>
  <div class="shell">
    <header>
      <a class="brand" href="/"><Icon name={icons.waves}/>"Floodline"</a>
    </header>
    <main class="flow">
      if not houses.all.is_empty() {
        <header>
          <h1>"Houses"</h1>
          <div class="row"><StartButtons on.start={@is_adding = true}/></div>
        </header>
        <HouseTable/>
        <div class="row">
          <BackupButtons/>
          <small class="muted">"Houses are kept only in this browser."</small>
        </div>
      } else if not houses.is_loading {
        <Welcome><StartButtons on.start={@is_adding = true}/><BackupButtons/></Welcome>
      }
      if houses.unreadable_count > 0 {
        <p class="alert warning">
          "This version of the page can't read {houses.unreadable_count.with_noun("saved house", "saved houses")}."
        </p>
      }
    </main>
    <toasts.ToastList/>
    <tooltips.Tooltips/>
  </div>
  if @is_adding { <NewHouseDialog on.close={@is_adding = false}/> }
}

view StartButtons(on.start) {
  <button class="primary" on.click={on.start()}><Icon name={icons.plus}/>"Start a house"</button>
  <button on.click={open_example()}>"Try the example"</button>
}

fn open_example() {
  houses.add_example()
  router.push("/houses/{houses.example_key}/flood")
}

view HouseTable() {
  live rows = houses.all.map((key, home) => row_for(key, home))
  live columns = [
    data_table.column("address", "Address"),
    data_table.column("deepest", "Deepest water", numeric: true, searchable: false),
    data_table.column("open", "Parts to resolve", numeric: true, searchable: false),
    data_table.column("ready", "Circuits ready", numeric: true, searchable: false),
    data_table.column("live_count", "Circuits live", numeric: true, searchable: false),
    data_table.column("scope", "Request", searchable: false),
  ]
  live table =
    data_table.table(@rows, row => row.key, @columns, default_sort: "address", is_paged: false)

  <data_table.Search table={@table} label="Search by address"/>
  <data_table.Table table={@table} label="Houses">
    view cell(row, field) {
      match field {
        "address" => <a class="row-link" href="/houses/{row.key}/flood">{row.address}</a>
        "deepest" => "{wording.flood_line(row.deepest)}"
        "open" => "{row.open}"
        "ready" => "{row.ready} of {row.circuits}"
        "live_count" => "{row.live_count}"
        else => <div class="row badges">
          if row.must_switch_off { <span class="badge danger">"Switch off now"</span> }
          if row.is_out_of_date { <span class="badge danger">"Out of date"</span> }
          <ScopeBadge scope={row.scope}/>
        </div>
      }
    }
  </data_table.Table>
}
