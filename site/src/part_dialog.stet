// Adding a part to a circuit, correcting or moving one, or taking one off the form.
import calls
import editing { Draft }
import router
import widgets/dialog
import ./houses
import ./rules/house { Circuit, House, Kind, Part }
import ./rules/moving { Move }
import ./rules/repairs
import ./rules/survey { PartFields }
import ./rules/wiring
import ./when_field
import ./wording

// `at` is the part's position, or none for a new one.
pub view PartDialog(house_key: Str, home: House, circuit: Circuit, at: Int?, on.close) {
  var added_count = 0
  live heading = if at is none { "Add a part" } else { "Correct this part" }

  <dialog.Dialog aria-label={@heading} on.close={on.close()}>
    <h2>{@heading}</h2>
    if at is some(position) {
      <ChangeForm
        house_key={house_key}
        home={home}
        circuit={circuit}
        at={position}
        on.close={on.close()}
      />
    } else {
      <AddForm
        key={@added_count}
        house_key={house_key}
        home={home}
        circuit={circuit}
        on.add={@added_count += 1}
        on.close={on.close()}
      />
    }
  </dialog.Dialog>
}

// It stays open for the next part, which is taken to follow on from the last.
view AddForm(house_key: Str, home: House, circuit: Circuit, on.add, on.close) {
  live latest = survey.last_added(circuit).map(at => circuit.parts[at])
  var draft = Draft<PartFields>.blank().preset((edit new) => {
    new.kind.set(:outlet)
    new.feeder.set(survey.usual_feeder(circuit))
    if @latest is some(part) { new.room.set(part.spot.room) }
  })

  fn add(fields: PartFields) {
    _ = houses.change_without_undo(house_key, it => survey.add_part(edit it, circuit.id, fields))
    on.add()
  }

  <form edits={edit @draft} key={circuit.id} on.submit={add(form)}>
    if @latest is some(part) {
      <p class="muted" role="status">"The last one added was {part.name}."</p>
    }
    <PartInputs draft={edit @draft} home={home} feeders={circuit.parts}/>
    <footer>
      <button type="button" on.click={on.close()}>"Close"</button>
      <button class="primary">"Add"</button>
    </footer>
  </form>
}

// The ways in which a save can change a part's supply. The form asks whether either was real work,
// and an answer about one isn't taken for the other.
type Reroute = new_feeder | new_circuit

view ChangeForm(house_key: Str, home: House, circuit: Circuit, at: Int, on.close) {
  live part = circuit.parts[at]
  var chosen_circuit = circuit.id
  live offer = offer_on(@chosen_circuit, home, circuit, at)

  // allow(unchecked-edit): The draft takes in another tab's changes, and a save is never late.
  var draft = Draft.of(fields_of(@part, @offer.feeder))

  var is_ticked = Map.of(Reroute.all, it => (it, starts_ticked(it, circuit, @part)))
  live reroute: Reroute? = if @chosen_circuit != circuit.id {
    :new_circuit
  } else if @draft.feeder.value() != @offer.feeder {
    :new_feeder
  } else {
    none
  }

  fn save(fields: PartFields) {
    was_rewired = @reroute is some(way) and @is_ticked[way]
    if @reroute == :new_circuit {
      move = Move { part_id: @part.id, from: circuit.id, to: @chosen_circuit }
      save_move(house_key, move, fields, was_rewired)
    } else {
      save_in_place(house_key, circuit.id, @part.id, fields, was_rewired)
    }

    on.close()
  }

  <form edits={edit @draft} key={@part.id} on.submit={save(form)}>
    if home.circuits.size > 1 or @reroute == :new_circuit {
      <label>
        "Circuit"
        <select value={edit @chosen_circuit} on.change={@draft.feeder.set(@offer.feeder)}>
          for each in home.circuits {
            <option value="{each.id}">{wording.heading(each)}</option>
          }
          if home.circuit(@chosen_circuit) is none { <GoneOption id={@chosen_circuit}/> }
        </select>
      </label>
    }
    <PartInputs draft={edit @draft} home={home} feeders={@offer.feeders}/>
    if @reroute is some(way) {
      <label>
        <input type="checkbox" checked={edit @is_ticked[way]}/>
        "I changed the wiring itself, so it needs new tests"
      </label>
    }
    <footer>
      <RemoveButton
        house_key={house_key}
        circuit_id={circuit.id}
        part={@part}
        on.remove={on.close()}
      />
      <button type="button" on.click={on.close()}>"Cancel"</button>
      <button class="primary">"Save"</button>
    </footer>
  </form>
}

// What "Fed from" offers, and the one that it starts on.
data Offer { feeders: List<Part>, feeder: Int? }

// The draft follows the offer's feeder. On another circuit that's always the breaker, so a new
// feeder that another tab gives the part can't reach a move.
fn offer_on(chosen_id: Int, home: House, circuit: Circuit, at: Int) -> Offer {
  if chosen_id != circuit.id {
    return Offer { feeders: home.circuit(chosen_id)?.parts else [], feeder: none }
  }

  Offer {
    feeders: circuit.parts[..at] + circuit.parts[wiring.branch_end(circuit.parts, at)..],
    feeder: wiring.feeder(circuit.parts, at).map(from => circuit.parts[from].id),
  }
}

fn fields_of(part: Part, feeder: Int?) -> PartFields {
  Part { name, kind, spot, .. } = part
  PartFields { kind, room: spot.room, height: spot.height, feeder, name }
}

// A move is taken to be real work, and so is a new feeder wherever that keeps the power off.
fn starts_ticked(way: Reroute, circuit: Circuit, part: Part) -> Bool {
  way == :new_circuit or not circuit.readings.is_empty() or repairs.is_disconnected(part)
}

fn save_in_place(house_key: Str, circuit_id: Int, id: Int, fields: PartFields, was_rewired: Bool) {
  houses.change_without_undo(house_key, it => {
    if was_rewired {
      moving.rewire_in_place(edit it, circuit_id, id, fields, when_field.read(it, none))
    } else {
      survey.change_part(edit it, circuit_id, id, fields)
    }
  })
}

// The screen follows the part to its new circuit.
fn save_move(house_key: Str, move: Move, fields: PartFields, was_rewired: Bool) {
  houses.change_with_undo(house_key, it => {
    name = if was_rewired {
      moving.rewire_part(edit it, move, fields, when_field.read(it, none))
    } else {
      moving.move_part(edit it, move, fields)
    }

    "Moved {name} from circuit {breaker_of(it, move.from)} to circuit {breaker_of(it, move.to)}"
  })

  router.replace("/houses/{house_key}/circuits?circuit={move.to}")
}

fn breaker_of(home: House, circuit_id: Int) -> Int {
  home.circuit(circuit_id)?.breaker else panic("a move keeps both of its circuits")
}

view RemoveButton(house_key: Str, circuit_id: Int, part: Part, on.remove) {
  fn remove() {
    // There's no point in asking about a part that would be refused.
    if not part.work.is_empty() { fail calls.invalid(wording.refusal(:part_has_work)) }

    (id, name) = (part.id, copy part.name)
    question = "Remove {name} from the form?"
    detail = "Remove is only for a part that was entered by mistake. If it was really taken out, mark it disconnected."
    if await dialog.confirm(question, detail, accept: "Remove it", is_destructive: true) {
      houses.change_with_undo(house_key, it => {
        survey.remove_part(edit it, circuit_id, id)
        "Removed {name}"
      })

      await on.remove()
    }
  }

  <button type="button" class="ghost danger" on.click={await remove()}>"Remove"</button>
}

view PartInputs(edit draft: Draft<PartFields>, home: House, feeders: [Part]) {
  <div class="pair">
    <label>
      "Kind"
      <select value={edit @draft.kind} autofocus>
        for kind in Kind.all { <option value={kind.name}>{kind.label}</option> }
      </select>
    </label>
    <label>
      "Fed from"
      <select value={edit @draft.feeder}>
        <option value="">"The breaker"</option>
        for feeder in feeders { <option value="{feeder.id}">{feeder.name}</option> }
        if @draft.feeder.value() is some(id) and not feeders.any(it => it.id == id) {
          <GoneOption id={id}/>
        }
      </select>
    </label>
    <label>
      "Room"
      <select value={edit @draft.room}>
        <option value="">"Choose a room"</option>
        for room in home.rooms { <option value="{room.id}">{room.name}</option> }
      </select>
    </label>
    <label>"Lowest point in cm" <input inputmode="numeric" value={edit @draft.height}/></label>
  </div>
  <label>
    "Name"
    <input value={edit @draft.name} autocomplete="off"/>
    <small>"Leave this blank to name it after its room."</small>
  </label>
}

view GoneOption(id: Int) { <option value="{id}">"No longer on the form"</option> }
