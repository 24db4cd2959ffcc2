// A circuit's parts, as a tree of what feeds what.
import icons { Icon }
import extra/tree_view
import extra/viewers/trees
import ./badges { StandingBadge, icon_of }
import ./part_dialog { PartDialog }
import ./rules/house { Circuit, House }
import ./rules/repairs
import ./rules/wiring
import ./wording
import ./work_dialog { WorkDialog }

pub view WiringCard(house_key: Str, home: House, circuit: Circuit) {
  var is_adding = false
  var chosen_id: Int? = none
  live levels = (circuit.parts.map(part => part.depth).max() else 0) + 1

  live outline = trees.from_records(
    List.filled_by(circuit.parts.size, at => at),
    at => trees.Item { id: "{circuit.parts[at].id}", label: circuit.parts[at].name },
    at => wiring.feeder(circuit.parts, at).map(from => "{circuit.parts[from].id}"),
  )

  // It's the folded branches that are remembered, so that a new one starts out open.
  var folded = List<Text>()
  live branches = branch_ids(circuit)
  live tree = tree_view.tree(
    @outline,
    open: @branches.filter(id => not @folded.has(id)),
    on.open: @folded = @branches.filter(id => not value.has(id)),
    selects_branches: true,
    on.select: @chosen_id = value.to_int(),
  )

  // Undo can bring a part back, and its form mustn't come with it.
  task forget_a_part_that_has_left {
    restart on circuit

    if @chosen_id is some(id) and circuit.position_of(id) is none { @chosen_id = none }
  }

  <section class="card stack">
    <div class="row">
      <h3>"Wiring"</h3>
      <button class="end" disabled={home.rooms.is_empty()} on.click={@is_adding = true}>
        <Icon name={icons.plus}/>"Add a part"
      </button>
    </div>
    if home.rooms.is_empty() {
      <p class="muted">
        "Parts go in rooms, so " <a href="/houses/{house_key}/flood">"add the rooms"</a> " first."
      </p>
    } else if circuit.parts.is_empty() {
      <p class="muted">
        "Work outward from the breaker, and include each place where a cable dips low."
      </p>
    } else {
      <p class="muted">"Choose a part to record work on it, or to correct it."</p>
      <tree_view.Rows tree={@tree} label="Parts" class="parts" style.--levels={@levels}>
        view row(it) {
          <tree_view.TreeRow tree={@tree} row={it}>
            if it.id.to_int() is some(id) and circuit.position_of(id) is some(at) {
              <PartSummary home={home} circuit={circuit} at={at}/>
            }
          </tree_view.TreeRow>
        }
      </tree_view.Rows>
    }
  </section>
  if @is_adding {
    <PartDialog
      house_key={house_key}
      home={home}
      circuit={circuit}
      at={none}
      on.close={@is_adding = false}
    />
  }
  if @chosen_id is some(id) and circuit.position_of(id) is some(at) {
    <ChosenPart
      key={id}
      house_key={house_key}
      home={home}
      circuit={circuit}
      at={at}
      on.close={@chosen_id = none}
    />
  }
}

view ChosenPart(house_key: Str, home: House, circuit: Circuit, at: Int, on.close) {
  var is_correcting = false

  if @is_correcting {
    <PartDialog house_key={house_key} home={home} circuit={circuit} at={at} on.close={on.close()}/>
  } else {
    <WorkDialog
      house_key={house_key}
      home={home}
      circuit={circuit}
      at={at}
      on.correct={@is_correcting = true}
      on.close={on.close()}
    />
  }
}

// Returns the ids of the parts that feed others.
fn branch_ids(circuit: Circuit) -> List<Text> {
  var ids = List<Text>()
  for at, part in circuit.parts {
    if wiring.branch_end(circuit.parts, at) > at + 1 { ids.push("{part.id}") }
  }

  ids
}

view PartSummary(home: House, circuit: Circuit, at: Int) {
  part = circuit.parts.get(at) else return

  <span class="part">
    <Icon name={icon_of(part.kind)}/>
    <span class="words">
      <span class="part-name">{part.name}</span>
      <small class="muted">{wording.place(home, part.spot)}</small>
    </span>
    <StandingBadge standing={repairs.standing(home, circuit, at)}/>
  </span>
}
