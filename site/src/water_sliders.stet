// The drawing of a house, with a handle on each flood line. A drag shows what that level would
// affect, and saves it when the handle is let go. Only a mouse or a key moves a handle, since a
// swipe that's meant to scroll can't be told from a drag. That rules out the browser's own slider,
// which also follows a finger, and jumps to wherever it's held.
import ./cutaway { Cutaway }
import ./elevation { Elevation, RoomBox, room_height }
import ./rooms
import ./rules/flood
import ./rules/house { Height, House, Room, max_height }

const handle_height = 22.0

// `rise` is in centimeters from the saved height, which another tab may change during the drag.
data Drag { room_id: Int, from_y: F64, rise: Int = 0 }

pub view AdjustableCutaway(house_key: Str, home: House) {
  var drag: Drag? = none

  // The drawing is laid out from the saved house, so that its scale doesn't shift under a drag.
  live drawing = elevation.of(home)
  live shown = with_drag(home, @drag)

  <Cutaway home={@shown} drawing={@drawing}>
    for box in @drawing.rooms {
      room = home.room(box.id) else continue

      // A room's first measurement has to be typed, so that a stray drag can't supply one.
      water = @shown.room(box.id)?.water else continue
      <Slider
        room={room}
        water={water}
        box={box}
        drawing={@drawing}
        drag={edit @drag}
        on.move={rooms.set_water(house_key, room, flood.moved_line(room.water, value))}
      />
    }
  </Cutaway>
}

// `water` is the height that's shown. `on.move` is given a rise.
view Slider(
  room: Room,
  water: Height,
  box: RoomBox,
  drawing: Elevation,
  edit drag: Drag?,
  on.move: Int,
) {
  live is_held = @drag?.room_id == room.id

  fn follow(pointer: PointerEvent) {
    if not @is_held or not is_mouse(pointer) { return }
    edit held = @drag else return
    cm_per_pixel = F64(box.ceiling) / (pointer.height - handle_height)
    rise = (held.from_y - pointer.client_y) * cm_per_pixel
    held.rise = rise.round().to_int_clamped(-max_height, max_height)
  }

  fn abandon() {
    if @is_held { @drag = none }
  }

  <div
    class="slider wide-only"
    role="slider"
    tabindex="0"
    aria-label="Flood line in {room.name}"
    aria-orientation="vertical"
    aria-valuemin="0"
    aria-valuemax={max_height}
    aria-valuenow={water}
    style.--handle-height="{handle_height}px"
    style.left="{100.0 * (box.left + 26.0) / drawing.width}%"
    style.top="{100.0 * (box.bottom - room_height) / drawing.height}%"
    style.height="calc({100.0 * room_height / drawing.height}% + {handle_height}px)"
    on.pointerdown={
      if is_mouse(event) and event.button == 0 {
        @drag = Drag { room_id: room.id, from_y: event.client_y }
      }
    }
    on.pointermove={follow(event)}
    on.pointerup={
      if @is_held and is_mouse(event) and @drag is some(held) and held.rise != 0 {
        on.move(held.rise)
      }

      abandon()
    }
    on.pointercancel={abandon()}
    on.lostpointercapture={abandon()}
    on.blur={abandon()}
    on.keydown={
      if event.alt or event.ctrl or event.meta { return }
      rise = rise_for_key(event.key, water, box.ceiling) else return
      event.prevent_default()
      on.move(rise)
    }
  >
    <span class="handle" style.--level={(box.bottom - box.y_of(water)) / room_height}></span>
  </div>
}

fn is_mouse(pointer: PointerEvent) -> Bool { not pointer.touch and not pointer.pen }

fn rise_for_key(key: Str, water: Int, ceiling: Int) -> Int? {
  match key {
    "ArrowUp" | "ArrowRight" => 1
    "ArrowDown" | "ArrowLeft" => -1
    "PageUp" => ceiling / 10
    "PageDown" => -ceiling / 10
    "End" => max(ceiling - water, 0)
    "Home" => -water
    else => none
  }
}

fn with_drag(take home: House, drag: Drag?) -> House {
  if drag is some(held) {
    water = flood.moved_line(flood.water_in(home, held.room_id), held.rise)
    flood.set_water(edit home, held.room_id, water)
  }

  home
}
