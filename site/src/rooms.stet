// The rooms and their flood lines.
import calls
import editing { Draft }
import icons { Icon }
import unicode
import widgets/dialog
import ./houses
import ./rules/flood
import ./rules/house { Floor, Height, House, Room }
import ./rules/survey { RoomFields }
import ./unsaved { AskIfUnsaved }
import ./wording

pub fn set_water(house_key: Str, room: Room, water: Height?) {
  houses.change_with_undo(house_key, it => {
    flood.set_water(edit it, room.id, water)
    "{room.name}: {wording.flood_line(water)}"
  })
}

pub view Rooms(house_key: Str, home: House) {
  var is_adding = false
  var edited_id: Int? = none

  // Undo can bring a room back, and its form mustn't come with it.
  task forget_a_room_that_has_gone {
    restart on home

    if @edited_id is some(id) and home.room(id) is none { @edited_id = none }
  }

  <section class="card stack">
    <hgroup>
      <h2>"Flood lines"</h2>
      <p>
        "Measure up from each room's floor. Enter 0 if it stayed dry."
        <span class="wide-only">" With a mouse, you can also drag a line in the drawing."</span>
      </p>
    </hgroup>
    if not home.rooms.is_empty() {
      <ul class="rooms">
        for room in home.rooms {
          <RoomRow house_key={house_key} room={room} on.edit={@edited_id = room.id}/>
        }
      </ul>
    }
    <button class.primary={home.rooms.is_empty()} on.click={@is_adding = true}>
      <Icon name={icons.plus}/>"Add a room"
    </button>
  </section>
  if @is_adding {
    <RoomDialog
      house_key={house_key}
      room={none}
      usual_floor={home.rooms.last()?.floor else :ground}
      on.close={@is_adding = false}
    />
  }
  if @edited_id is some(id) and home.room(id) is some(room) {
    <RoomDialog
      house_key={house_key}
      room={room}
      usual_floor={room.floor}
      on.close={@edited_id = none}
    />
  }
}

// A phone's keypad may have its own language's digits.
fn read_height(text: Str) -> Height? {
  var digits = ""
  for letter in unicode.trim(text).chars { digits += "{try unicode.digit_value(letter)}" }
  Height.of(try digits.to_int())
}

view RoomRow(house_key: Str, room: Room, on.edit) {
  var is_typing = false

  // The text is read here, since a field that's tied to a Height says only "This isn't valid."
  fn save(text: Text) {
    @is_typing = false
    water = read_height(text)
    if water is none and not text.is_blank() {
      advice = "Enter whole centimeters, from 0 to {house.max_height}."
      fail calls.invalid("Water in {room.name}: “{text}” wasn't saved. {advice}")
    }

    set_water(house_key, room, water)
  }

  <li>
    <button class="plain" aria-label="Edit {room.name}" on.click={on.edit()}>
      <strong>{room.name}</strong>
      <small class="muted">{room.floor.label}</small>
    </button>
    <span class="input" on.input={@is_typing = true} on.focusout={@is_typing = false}>
      <input
        inputmode="numeric"
        placeholder="?"
        aria-label="Water in {room.name}"
        value={room.water.map(height => "{height}") else ""}
        on.change={save(value)}
      />
      <span>"cm"</span>
    </span>
    <AskIfUnsaved is_unsaved={@is_typing} what="A flood line"/>
  </li>
}

view RoomDialog(house_key: Str, room: Room?, usual_floor: Floor, on.close) {
  // allow(unchecked-edit): The draft takes in another tab's changes, and a save is never late.
  var draft = Draft.of(room.map(it => RoomFields {
    name: it.name,
    floor: it.floor,
    water: it.water,
  })).preset((edit new) => if room is none { new.floor.set(usual_floor) })

  live heading = if room is some(found) { "Edit {found.name}" } else { "Add a room" }

  fn save(fields: RoomFields) {
    houses.change_without_undo(house_key, it => survey.save_room(edit it, room?.id, fields))
    on.close()
  }

  fn remove(found: Room) {
    houses.change_with_undo(house_key, it => {
      survey.remove_room(edit it, found.id)
      "Removed {found.name}"
    })

    on.close()
  }

  <dialog.Dialog aria-label={@heading} on.close={on.close()}>
    <h2>{@heading}</h2>
    <form edits={edit @draft} key={room?.id} on.submit={save(form)}>
      <label>"Name" <input value={edit @draft.name} autocomplete="off" autofocus/></label>
      <div class="pair">
        <label>
          "Floor"
          <select value={edit @draft.floor}>
            for floor in Floor.all { <option value={floor.name}>{floor.label}</option> }
          </select>
        </label>
        <label>"Water height in cm" <input inputmode="numeric" value={edit @draft.water}/></label>
      </div>
      <footer>
        if room is some(found) {
          <button type="button" class="ghost danger" on.click={remove(found)}>"Remove"</button>
        }
        <button type="button" on.click={on.close()}>"Cancel"</button>
        <button class="primary">"Save"</button>
      </footer>
    </form>
  </dialog.Dialog>
}
