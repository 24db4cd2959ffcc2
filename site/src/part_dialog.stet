// Adding a part to a circuit, correcting or moving one, or taking one off the form.
import calls
import editing { Draft }
import router
import widgets/dialog
import ./houses
import ./rules/house { Circuit, House, Kind, Part }
import ./rules/logbook
import ./rules/moving { Move }
import ./rules/repairs
import ./rules/survey { PartFields }
import ./rules/wiring
import ./when_field
import ./wording

// `at` is the part's position, or none for a new one.
pub view PartDialog(house_key: Str, home: House, circuit: Circuit, at: Int?, on.close) {
  var added_count = 0
  live heading = if at is none { "Add a part" } else { "Correct this part" }

  <dialog.Dialog aria-label={@heading} on.close={on.close()}>
    <h2>{@heading}</h2>
    if at is some(position) {
      <ChangeForm
        house_key={house_key}
        home={home}
        circuit={circuit}
        at={position}
        on.close={on.close()}
      />
    } else {
      <AddForm
        key={@added_count}
        house_key={house_key}
        home={home}
        circuit={circuit}
        on.add={@added_count += 1}
        on.close={on.close()}
      />
    }
  </dialog.Dialog>
}

// It stays open for the next part, which is taken to follow on from the last.
view AddForm(house_key: Str, home: House, circuit: Circuit, on.add, on.close) {
  live latest = survey.last_added(circuit).map(at => circuit.parts[at])
  var draft = Draft<PartFields>.blank().preset((edit new) => {
    new.kind.set(:outlet)
    new.feeder.set(survey.usual_feeder(circuit))
    if @latest is some(part) { new.room.set(part.spot.room) }
  })

  fn add(fields: PartFields) {
    _ = houses.change(house_key, it => survey.add_part(edit it, circuit.id, fields))
    on.add()
  }

  <form edits={edit @draft} key={circuit.id} on.submit={add(form)}>
    if @latest is some(part) {
      <p class="muted" role="status">"The last one added was {part.name}."</p>
    }
    <PartInputs draft={edit @draft} home={home}>
      <FedFrom draft={edit @draft} feeders={circuit.parts}/>
    </PartInputs>
    <footer>
      <button type="button" on.click={on.close()}>"Close"</button>
      <button class="primary">"Add"</button>
    </footer>
  </form>
}

view ChangeForm(house_key: Str, home: House, circuit: Circuit, at: Int, on.close) {
  live part = circuit.parts[at]
  live saved = fields_of(circuit, at)

  // allow(unchecked-edit): The draft takes in another tab's changes, and a save is never late.
  var draft = Draft.of(@saved)

  // A new feeder is taken to be real work wherever that keeps the power off.
  var was_rewired = not circuit.readings.is_empty() or repairs.is_disconnected(@part)

  // A move's feeder is kept out of the draft, which follows the part's feeder on its own circuit.
  var chosen_circuit = circuit.id
  var chosen_feeder: Int? = none
  var was_really_moved = true
  live is_move = @chosen_circuit != circuit.id
  live offered_parts = home.circuit(@chosen_circuit)?.parts else []

  fn start_on_circuit() {
    @chosen_feeder = none
    @draft.feeder.set(@saved.feeder)
  }

  fn save_move(fields: PartFields) {
    move = Move { part_id: @part.id, from: circuit.id, to: @chosen_circuit }
    record_move(house_key, move, PartFields { ..fields, feeder: @chosen_feeder }, @was_really_moved)
    router.replace("/houses/{house_key}/circuits?circuit={move.to}")
    on.close()
  }

  fn save(fields: PartFields) {
    if @is_move { return save_move(fields) }

    id = @part.id
    is_repair = @was_rewired and fields.feeder != @saved.feeder
    houses.change(house_key, it => {
      survey.change_part(edit it, circuit.id, id, fields)
      if is_repair {
        logbook.record_work(edit it, circuit.id, id, :rewired, when_field.read(it, none))
      }
    })

    on.close()
  }

  fn remove() {
    // There's no point in asking about a part that would be refused.
    if not @part.work.is_empty() { fail calls.invalid(wording.refusal(:part_has_work)) }

    (id, name) = (@part.id, copy @part.name)
    question = "Remove {name} from the form?"
    detail = "Remove is only for a part that was entered by mistake. If it was really taken out, mark it disconnected."
    if await dialog.confirm(question, detail, accept: "Remove it", is_destructive: true) {
      houses.change_aloud(
        house_key,
        "Removed {name}",
        it => survey.remove_part(edit it, circuit.id, id),
      )
      await on.close()
    }
  }

  <form edits={edit @draft} key={@part.id} on.submit={save(form)}>
    if home.circuits.size > 1 or @is_move {
      <label>
        "Circuit"
        <select value={edit @chosen_circuit} on.change={start_on_circuit()}>
          for each in home.circuits {
            <option value="{each.id}">"{each.breaker} · {each.name}"</option>
          }
          if home.circuit(@chosen_circuit) is none { <GoneOption id={@chosen_circuit}/> }
        </select>
      </label>
    }
    <PartInputs draft={edit @draft} home={home}>
      if @is_move {
        <select value={edit @chosen_feeder}>
          <FeederOptions feeders={@offered_parts} chosen={@chosen_feeder}/>
        </select>
      } else {
        <FedFrom draft={edit @draft} feeders={possible_feeders(circuit, at)}/>
      }
    </PartInputs>
    if @is_move {
      <RewiredBox is_ticked={edit @was_really_moved}/>
    } else if @draft.feeder.value() != @saved.feeder {
      <RewiredBox is_ticked={edit @was_rewired}/>
    }
    <footer>
      <button type="button" class="ghost danger" on.click={await remove()}>"Remove"</button>
      <button type="button" on.click={on.close()}>"Cancel"</button>
      <button class="primary">"Save"</button>
    </footer>
  </form>
}

fn record_move(house_key: Str, move: Move, fields: PartFields, was_rewired: Bool) {
  houses.change_and_report(house_key, it => {
    name = if was_rewired {
      moving.rewire_part(edit it, move, fields, when_field.read(it, none))
    } else {
      moving.move_part(edit it, move, fields)
    }

    "Moved {name} from circuit {breaker_of(it, move.from)} to circuit {breaker_of(it, move.to)}"
  })
}

fn breaker_of(home: House, circuit_id: Int) -> Int {
  home.circuit(circuit_id)?.breaker else panic("a move keeps both of its circuits")
}

view RewiredBox(edit is_ticked: Bool) {
  <label>
    <input type="checkbox" checked={edit @is_ticked}/>
    "I changed the wiring itself, so it needs new tests"
  </label>
}

view FedFrom(edit draft: Draft<PartFields>, feeders: [Part]) {
  <select value={edit @draft.feeder}>
    <FeederOptions feeders={feeders} chosen={@draft.feeder.value()}/>
  </select>
}

view FeederOptions(feeders: [Part], chosen: Int?) {
  <option value="">"The breaker"</option>
  for feeder in feeders { <option value="{feeder.id}">{feeder.name}</option> }
  if chosen is some(id) and not feeders.any(it => it.id == id) { <GoneOption id={id}/> }
}

view GoneOption(id: Int) { <option value="{id}">"No longer on the form"</option> }

// `children` is the choice of feeder.
view PartInputs(edit draft: Draft<PartFields>, home: House, children: view()) {
  <div class="pair">
    <label>
      "Kind"
      <select value={edit @draft.kind} autofocus>
        for kind in Kind.all { <option value={kind.name}>{kind.label}</option> }
      </select>
    </label>
    <label>"Fed from" children()</label>
    <label>
      "Room"
      <select value={edit @draft.room}>
        <option value="">"Choose a room"</option>
        for room in home.rooms { <option value="{room.id}">{room.name}</option> }
      </select>
    </label>
    <label>"Lowest point in cm" <input inputmode="numeric" value={edit @draft.height}/></label>
  </div>
  <label>
    "Name"
    <input value={edit @draft.name} autocomplete="off"/>
    <small>"Leave this blank to name it after its room."</small>
  </label>
}

fn fields_of(circuit: Circuit, at: Int) -> PartFields {
  Part { name, kind, spot, .. } = circuit.parts[at]
  feeder = wiring.feeder(circuit.parts, at).map(from => circuit.parts[from].id)
  PartFields { kind, room: spot.room, height: spot.height, feeder, name }
}

fn possible_feeders(circuit: Circuit, at: Int) -> List<Part> {
  circuit.parts[..at] + circuit.parts[wiring.branch_end(circuit.parts, at)..]
}
