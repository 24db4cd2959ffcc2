// What's known about one part, and the form that records work on it.
import widgets/dialog
import ./badges { StandingBadge }
import ./recording
import ./rules/flood
import ./rules/house { Action, Circuit, House }
import ./rules/repairs
import ./when_field { WhenField }
import ./wording

// What the form offers. Each choice is one action, apart from wiring in a new part, which is two.
table Choice   | action: Action? {
  replaced     | :replaced
  wired_in     | none
  checked      | :checked
  disconnected | :disconnected
  reconnected  | :reconnected
}

pub view WorkDialog(house_key: Str, home: House, circuit: Circuit, at: Int, on.correct, on.close) {
  live part = circuit.parts[at]

  fn save(choice: Choice, typed: Moment?) {
    match choice.action {
      some(action) => recording.work(house_key, circuit.id, @part, action, typed)
      none => recording.wired_in(house_key, circuit.id, @part, typed)
    }

    on.close()
  }

  <dialog.Dialog aria-label={@part.name} on.close={on.close()}>
    <h2>{@part.name}</h2>
    <p class="row">
      <StandingBadge standing={repairs.standing(home, circuit, at)}/>
      <span class="facts">{facts(home, circuit, at).join(" · ")}</span>
    </p>
    <form on.submit={save(form)}>
      <fieldset name="choice">
        <legend>"What did you do?"</legend>
        for choice in possible_choices(home, circuit, at) {
          <label>
            <input type="radio" name="choice" value={choice.name}/>
            {meaning(choice, repairs.is_disconnected(@part))}
          </label>
        }
      </fieldset>
      <WhenField label="Done at"/>
      <footer>
        <button type="button" class="ghost" on.click={on.correct()}>"Correct this part"</button>
        <button type="button" on.click={on.close()}>"Cancel"</button>
        <button class="primary">"Record it"</button>
      </footer>
    </form>
  </dialog.Dialog>
}

fn facts(home: House, circuit: Circuit, at: Int) -> List<Text> {
  var found: List<Text> = [wording.place(home, circuit.parts[at].spot)]
  if wording.cause(home, circuit, at) is some(cause) { found.push(cause) }
  if repairs.cut_point(circuit, at) is some(cut) and cut != at {
    found.push("Cut off at {circuit.parts[cut].name}")
  }

  found
}

// A check isn't offered for a submerged part, since it wouldn't resolve it.
fn possible_choices(home: House, circuit: Circuit, at: Int) -> List<Choice> {
  is_disconnected = repairs.is_disconnected(circuit.parts[at])
  var choices: List<Choice> = [:replaced]
  if is_disconnected { choices.push(:wired_in) }
  if flood.cause(home, circuit, at) is some(cause) and cause != :submerged {
    choices.push(:checked)
  }

  choices.push(if is_disconnected { :reconnected } else { :disconnected })
  choices
}

table meaning(choice: Choice, is_disconnected: Bool) -> Str {
  :replaced     | true => "Replaced it, and left it disconnected"
  :replaced     | _    => "Replaced it"
  :wired_in     | _    => "Replaced it, and connected it again"
  :checked      | _    => "Opened it, and found it dry and sound"
  :disconnected | _    => "Disconnected it, with all that it feeds"
  :reconnected  | _    => "Connected it again"
}
