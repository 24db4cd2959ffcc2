// Where everything goes in the drawing of a house, which is seen from the side with its front off.
// Heights are to scale within each floor. Widths are only what's needed to keep things apart.
import ./rules/house { Floor, Height, House, Room, Spot }

pub const margin = 44.0
pub const roof_height = 66.0
pub const room_height = 132.0
pub const slab_height = 24.0

const least_width = 640.0
const usual_ceiling = 250
const slider_width = 44.0
const part_width = 34.0
const letter_width = 9.0

pub data Point { x: F64, y: F64 }

// `ceiling` is the height that the top of the box stands for.
pub data RoomBox { key id: Int, left: F64, width: F64, bottom: F64, ceiling: Height }

// Only a flood line that's being dragged can be above the ceiling, and it's drawn there.
pub fn RoomBox.y_of(self, height: Height) -> F64 {
  @bottom - room_height * F64(min(height, @ceiling)) / F64(@ceiling)
}

// `parts` is keyed by a circuit's id and a part's. `ground` is the y of the ground outside.
pub data Elevation {
  width: F64,
  height: F64,
  ground: F64,
  rooms: List<RoomBox>,
  panel: Point? = none,
  parts: Map<(Int, Int), Point> = Map(),
}

pub fn of(home: House) -> Elevation {
  floors = Floor.all.filter(floor => home.rooms.any(room => room.floor == floor))
  width = max(floors.map(floor => width_needed(home, floor)).max() else 0.0, least_width)
  above_ground = floors.count(floor => floor != :basement)

  var rooms = List<RoomBox>()
  for level, floor in floors { rooms.append(boxes_on(home, floor, level, width)) }

  var drawing = Elevation {
    width: width + 2.0 * margin,
    height: top_of(floors.size) + 14.0,
    ground: top_of(above_ground) - slab_height,
    rooms: copy rooms,
  }

  for box in rooms { place_parts(edit drawing, home, box) }
  drawing
}

fn top_of(level: Int) -> F64 { roof_height + F64(level) * (room_height + slab_height) }

fn spots_in(home: House, room_id: Int) -> List<Spot> {
  var spots = home.circuits.flat_map(circuit => circuit.parts.map(part => part.spot))
  if home.panel is some(spot) { spots.push(spot) }
  spots.filter(spot => spot.room == room_id)
}

// A room has to hold its slider and its parts, and its name and flood line have to fit below it.
fn room_width(home: House, room: Room) -> F64 {
  for_parts = slider_width + part_width * F64(spots_in(home, room.id).size)
  max(for_parts, letter_width * F64(room.name.char_count() + 11))
}

fn width_needed(home: House, floor: Floor) -> F64 {
  home.rooms.filter(room => room.floor == floor).sum(room => room_width(home, room))
}

fn boxes_on(home: House, floor: Floor, level: Int, house_width: F64) -> List<RoomBox> {
  rooms = home.rooms.filter(room => room.floor == floor)
  heights = rooms.flat_map(room => spots_in(home, room.id).map(spot => spot.height))
    + rooms.filter_map(room => room.water)
  ceiling = max(heights.max() else 0, usual_ceiling)
  stretch = house_width / width_needed(home, floor)

  var boxes = List<RoomBox>(), left = margin
  for room in rooms {
    width = room_width(home, room) * stretch
    boxes.push(RoomBox { id: room.id, left, width, bottom: top_of(level) + room_height, ceiling })
    left += width
  }

  boxes
}

// Spreads a room's parts evenly from left to right, with the panel first.
fn place_parts(edit drawing: Elevation, home: House, box: RoomBox) {
  gap = (box.width - slider_width) / F64(max(spots_in(home, box.id).size, 1))
  var x = box.left + slider_width + gap / 2.0 - 4.0
  if home.panel is some(spot) and spot.room == box.id {
    drawing.panel = Point { x, y: box.y_of(spot.height) }
    x += gap
  }

  for circuit in home.circuits {
    for part in circuit.parts {
      if part.spot.room != box.id { continue }
      drawing.parts[(circuit.id, part.id)] = Point { x, y: box.y_of(part.spot.height) }
      x += gap
    }
  }
}
