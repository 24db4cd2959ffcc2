// Adding a circuit, correcting one, or taking one off the form.
import calls
import editing { Draft }
import widgets/dialog
import ./houses
import ./rules/house { Breaker, Circuit, House }
import ./rules/survey { CircuitFields }
import ./rules/switching
import ./wording

// `on.save` is given the circuit's id.
pub view CircuitDialog(
  house_key: Str,
  home: House,
  circuit: read Circuit?,
  on.save: Int,
  on.close,
) {
  live heading = if circuit is none { "Add a circuit" } else { "Edit the circuit" }

  // allow(unchecked-edit): The draft takes in another tab's changes, and a save is never late.
  var draft = Draft.of(circuit.map(fields_of))
    .preset((edit new) => if circuit is none and next_breaker(home) is some(number) {
      new.breaker.set(number)
    })

  fn save(fields: CircuitFields) {
    id = houses.change_without_undo(house_key, it => {
      survey.save_circuit(edit it, circuit?.id, fields)
    })

    on.save(id)
    on.close()
  }

  <dialog.Dialog aria-label={@heading} on.close={on.close()}>
    <h2>{@heading}</h2>
    <form edits={edit @draft} key={circuit?.id} on.submit={save(form)}>
      <div class="pair">
        <label>"Breaker number" <input inputmode="numeric" value={edit @draft.breaker}/></label>
        <label>"Name" <input value={edit @draft.name} autocomplete="off" autofocus/></label>
      </div>
      <label>
        <input type="checkbox" checked={edit @draft.has_rcd}/>
        "It has an RCD or GFCI, so it needs a trip test"
      </label>
      <label>
        <input type="checkbox" checked={edit @draft.is_kept_off}/>"Keep it off, even if it passes"
      </label>
      <footer>
        if circuit is some(found) {
          <button type="button" class="ghost danger" on.click={await remove(house_key, found)}>
            "Remove"
          </button>
        }
        <button type="button" on.click={on.close()}>"Cancel"</button>
        <button class="primary">"Save"</button>
      </footer>
    </form>
  </dialog.Dialog>
}

fn fields_of(circuit: Circuit) -> CircuitFields {
  CircuitFields {
    breaker: circuit.breaker,
    name: circuit.name,
    has_rcd: circuit.has_rcd,
    is_kept_off: circuit.is_kept_off,
  }
}

fn next_breaker(home: House) -> Breaker? { Breaker.of((home.circuits.last()?.breaker else 0) + 1) }

fn remove(house_key: Text, circuit: Circuit) {
  // There's no point in asking about a circuit that would be refused.
  if switching.is_live(circuit) { fail calls.invalid(wording.refusal(:circuit_is_live)) }

  question = "Remove circuit {circuit.breaker} from the form?"
  detail = "Do this only if it isn't in the panel. It won't get a label, and its repairs and readings go with it."
  if await dialog.confirm(question, detail, accept: "Remove it", is_destructive: true) {
    houses.change_with_undo(house_key, it => {
      survey.remove_circuit(edit it, circuit.id)
      "Removed {circuit.name}"
    })
  }
}
