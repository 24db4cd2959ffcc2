// What has happened to a circuit in order of time, which shows why a reading doesn't count.
import icons { Icon }
import widgets/dialog
import ./houses
import ./rules/history { Entry }
import ./rules/house { Circuit, House, Reading }
import ./rules/readings
import ./wording

pub view HistoryCard(house_key: Str, home: House, circuit: Circuit) {
  live events = history.with_switchings(home, circuit)

  <section class="card stack">
    <h3>"History"</h3>
    if @events.is_empty() {
      <p class="muted">"Repairs and readings will be listed here."</p>
    }
    <ol tabindex="-1">
      for i, event in @events key (i, event) {
        match event {
          :entry(entry) => <EntryRow
            house_key={house_key}
            home={home}
            circuit={circuit}
            entry={entry}
          />
          :switching(switched) => <li class="switching">
            <div>
              <span class="entry">
                {if switched.is_on { "Switched on" } else { "Switched off" }}
              </span>
              <small class="muted">{wording.time(switched.at)}</small>
            </div>
          </li>
        }
      }
    </ol>
  </section>
}

view EntryRow(house_key: Str, home: House, circuit: Circuit, entry: Entry) {
  live description = wording.describe(circuit, entry)
  live is_outdated = entry is :reading(reading) and has_stopped_counting(home, circuit, reading)

  <li class.repair={is_repair(entry)} class.outdated={@is_outdated}>
    <div>
      <span class="entry">{@description}</span>
      <small class="muted">
        {wording.time(entry.time())}
        if @is_outdated { " · before the latest repair, so it doesn't count" }
      </small>
    </div>
    <button
      class="ghost icon small"
      aria-label="Strike out {@description}"
      data-tip="Strike out"
      on.click={await strike_out(house_key, circuit.id, entry, @description)}
    >
      <Icon name={icons.eraser}/>
    </button>
  </li>
}

// A failure from the same minute as a repair might have come after the retest, so it still counts.
fn has_stopped_counting(home: House, circuit: Circuit, reading: Reading) -> Bool {
  readings.is_outdated(home, circuit, reading)
    and readings.outcome(home, circuit, reading.test) != :failed(reading)
}

fn is_repair(entry: Entry) -> Bool {
  match entry {
    :work(_, work) => work.action.is_repair
    :reading(_) => false
    :new_panel(_) | :moved(_) => true
  }
}

fn strike_out(house_key: Text, circuit_id: Int, entry: Entry, description: Text) {
  detail = "Do this only if it was entered by mistake. Every circuit is then judged as if it had never happened."
  if await dialog.confirm(
    "Strike out “{description}”?",
    detail,
    accept: "Strike it out",
    is_destructive: true,
  ) {
    houses.change_with_undo(house_key, it => {
      history.strike_out(edit it, circuit_id, entry)
      "Struck out {description}"
    })
  }
}
