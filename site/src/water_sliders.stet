// The drawing of a house, with a handle on each flood line. A drag shows what that level would
// affect, and saves it when the handle is let go. A phone has no handles, since there a thumb
// that's scrolling could move one.
import ./cutaway { Cutaway }
import ./elevation { room_height }
import ./rooms
import ./rules/flood
import ./rules/house { Height, House }

data Drag { room_id: Int, water: Height }

pub view AdjustableCutaway(house_key: Str, home: House) {
  var drag: Drag? = none

  // The drawing is laid out from the saved house, so that its scale doesn't shift under a drag.
  live drawing = elevation.of(home)
  live shown = with_drag(home, @drag)

  <Cutaway home={@shown} drawing={@drawing}>
    for box in @drawing.rooms {
      room = home.room(box.id) else continue

      // A room's first measurement has to be typed, so that a stray touch can't supply one.
      water = @shown.room(box.id)?.water else continue
      <input
        type="range"
        class="wide-only"
        aria-label="Flood line in {room.name}"
        min="0"
        max={box.ceiling}
        value={water}
        style.left="{100.0 * (box.left + 26.0) / @drawing.width}%"
        style.top="{100.0 * (box.bottom - room_height) / @drawing.height}%"
        style.height="calc({100.0 * room_height / @drawing.height}% + 22px)"
        on.input={
          @drag = if value == room.water { none } else { Drag { room_id: room.id, water: value } }
        }
        on.change={
          @drag = none
          rooms.set_water(house_key, room, value)
        }
        on.pointercancel={@drag = none}
        on.blur={@drag = none}
      />
    }
  </Cutaway>
}

fn with_drag(take home: House, drag: Drag?) -> House {
  if drag is some(held) { flood.set_water(edit home, held.room_id, held.water) }
  home
}
