// Where the panel is, and whether it has been replaced.
import editing { Draft }
import widgets/dialog
import ./badges { StandingBadge }
import ./houses
import ./recording
import ./rules/house { House, Spot }
import ./rules/readiness
import ./rules/survey
import ./when_field { WhenField }
import ./wording

pub view PanelCard(house_key: Str, home: House) {
  var is_placing = false
  var is_replacing = false

  <section class="card stack panel">
    <div class="row">
      <h2>"Panel"</h2>
      if home.panel is not none {
        <span class="end"><StandingBadge standing={readiness.panel_standing(home)}/></span>
      }
    </div>
    <p class="muted">
      if home.panel is some(spot) {
        {wording.place(home, spot)}
      } else {
        "It feeds every circuit, so none is ready until it's placed."
      }
    </p>
    <div class="row">
      <button disabled={home.rooms.is_empty()} on.click={@is_placing = true}>
        if home.panel is none { "Place the panel" } else { "Correct its place" }
      </button>
      if home.panel is not none {
        <button on.click={@is_replacing = true}>"Replaced…"</button>
      }
    </div>
  </section>
  if @is_placing {
    <PlaceDialog house_key={house_key} home={home} on.close={@is_placing = false}/>
  }
  if @is_replacing {
    <ReplaceDialog house_key={house_key} on.close={@is_replacing = false}/>
  }
}

view PlaceDialog(house_key: Str, home: House, on.close) {
  // allow(unchecked-edit): The draft takes in another tab's changes, and a save is never late.
  var draft = Draft.of(home.panel)

  fn save(spot: Spot) {
    houses.change_without_undo(house_key, it => survey.place_panel(edit it, spot))
    on.close()
  }

  <dialog.Dialog aria-label="The panel's place" on.close={on.close()}>
    <h2>"Where was the panel in the flood?"</h2>
    <form edits={edit @draft} key={house_key} on.submit={save(form)}>
      <div class="pair">
        <label>
          "Room"
          <select value={edit @draft.room}>
            <option value="">"Choose a room"</option>
            for room in home.rooms { <option value="{room.id}">{room.name}</option> }
          </select>
        </label>
        <label>"Lowest point in cm" <input inputmode="numeric" value={edit @draft.height}/></label>
      </div>
      <footer>
        <button type="button" on.click={on.close()}>"Cancel"</button>
        <button class="primary">"Save"</button>
      </footer>
    </form>
  </dialog.Dialog>
}

view ReplaceDialog(house_key: Str, on.close) {
  fn save(typed: Moment?) {
    recording.new_panel(house_key, typed)
    on.close()
  }

  <dialog.Dialog aria-label="A new panel" on.close={on.close()}>
    <h2>"Record a new panel"</h2>
    <p>"This is a repair to every circuit, so all earlier readings will stop counting."</p>
    <form on.submit={save(form)}>
      <WhenField label="Replaced at"/>
      <footer>
        <button type="button" on.click={on.close()}>"Cancel"</button>
        <button class="primary">"Record it"</button>
      </footer>
    </form>
  </dialog.Dialog>
}
