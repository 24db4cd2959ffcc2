// The drawing of a house, with its water, its parts, and wires that show what feeds what.
import icons { Icon }
import ./badges { icon_of }
import ./elevation { Elevation, Point, RoomBox, margin, roof_height, room_height, slab_height }
import ./rules/house { Circuit, House, Room }
import ./rules/readiness
import ./rules/repairs { Standing }
import ./rules/wiring
import ./wording

// `children` go over the drawing.
pub view Cutaway(home: House, drawing: Elevation, children: view()) {
  // A small house shrinks to fit a phone. A large one would be unreadable, so it scrolls instead.
  live least_width = max(drawing.width * 0.46, drawing.width - 420.0)

  <figure class="cutaway" style.--least-width="{@least_width}px">
    <div class="scroll-hint" aria-hidden="true">
      <span><Icon name={icons.move_horizontal}/>"Scroll sideways to see the whole house"</span>
    </div>
    <div class="scroller">
      <div class="sheet">
        <svg
          viewBox="0 0 {drawing.width} {drawing.height}"
          role="img"
          aria-label="The house from the side"
        >
          <Surroundings drawing={drawing}/>
          for box in drawing.rooms {
            room = home.room(box.id) else continue
            <RoomShape room={room} box={box}/>
          }
          for circuit in home.circuits {
            <Wires home={home} circuit={circuit} drawing={drawing}/>
          }
          for box in drawing.rooms {
            room = home.room(box.id) else continue
            <RoomName room={room} box={box}/>
          }
          for circuit in home.circuits {
            <Parts home={home} circuit={circuit} drawing={drawing}/>
          }
          if drawing.panel is some(point) {
            <Marker
              point={point}
              name="Panel"
              icon={icons.zap}
              standing={readiness.panel_standing(home)}
              is_panel={true}
            />
          }
        </svg>
        children()
      </div>
    </div>
    <figcaption>
      for standing in [Standing.submerged, :unchecked, :replaced, :disconnected, :dry] {
        <span data-standing={standing}>
          if standing == :replaced { "Resolved" } else { {standing.label} }
        </span>
      }
    </figcaption>
  </figure>
}

view Surroundings(drawing: Elevation) {
  live right = drawing.width - margin

  <rect
    class="soil"
    y={drawing.ground}
    width={drawing.width}
    height={drawing.height - drawing.ground}
  />
  <rect class="grass" y={drawing.ground} width={drawing.width} height="5"/>
  <rect class="chimney" x={drawing.width * 0.7} y="14" width="30" height="40"/>
  <path
    class="roof"
    d="M {margin - 22.0} {roof_height} L {margin + 80.0} 24 H {@right - 80.0} L {@right + 22.0} {roof_height} Z"
  />
}

view RoomShape(room: Room, box: RoomBox) {
  live top = box.bottom - room_height

  <g class="room" class.unmeasured={room.water is none} data-room={room.id}>
    <rect class="air" x={box.left} y={@top} width={box.width} height={room_height}/>
    if room.water is some(water) and water > 0 {
      surface = box.y_of(water)
      <rect class="water" x={box.left} y={surface} width={box.width} height={box.bottom - surface}/>
      <path class="surface" d="M {box.left} {surface} h {box.width}"/>
    }
    <rect class="walls" x={box.left} y={@top} width={box.width} height={room_height}/>
    <rect
      class="slab"
      x={box.left - 2.5}
      y={box.bottom}
      width={box.width + 5.0}
      height={slab_height}
    />
  </g>
}

view RoomName(room: Room, box: RoomBox) {
  <text class="room-name" x={box.left + box.width - 8.0} y={box.bottom + slab_height / 2.0}>
    "{room.name} "
    <tspan dx="4">
      {if room.water is none { "?" } else { wording.flood_line(room.water) }}
    </tspan>
  </text>
}

// A wire takes the color of the part that it leads to.
view Wires(home: House, circuit: Circuit, drawing: Elevation) {
  for at, part in circuit.parts {
    to = drawing.parts.get((circuit.id, part.id)) else continue
    from = source_point(circuit, at, drawing) else continue
    <path
      class="wire"
      data-standing={repairs.standing(home, circuit, at)}
      d="M {from.x} {from.y} C {(from.x + to.x) / 2.0} {from.y} {(from.x + to.x) / 2.0} {to.y} {to.x} {to.y}"
    />
  }
}

fn source_point(circuit: Circuit, at: Int, drawing: Elevation) -> Point? {
  feeder = wiring.feeder(circuit.parts, at) else return drawing.panel
  drawing.parts.get((circuit.id, circuit.parts[feeder].id))
}

view Parts(home: House, circuit: Circuit, drawing: Elevation) {
  for at, part in circuit.parts {
    point = drawing.parts.get((circuit.id, part.id)) else continue
    <Marker
      point={point}
      name={part.name}
      icon={icon_of(part.kind)}
      standing={repairs.standing(home, circuit, at)}
    />
  }
}

view Marker(
  point: Point,
  name: Str,
  icon: icons.Drawing,
  standing: Standing,
  is_panel: Bool = false,
) {
  <g
    class="marker"
    data-standing={standing}
    data-tip="{name}: {standing.label}"
    transform="translate({point.x} {point.y})"
  >
    <g class="symbol">
      if is_panel {
        <rect x="-14" y="-17" width="28" height="34" rx="4"/>
      } else {
        <circle r="12.5"/>
      }
      <g transform="translate(-7.5 -7.5)"><Icon name={icon} width="15" height="15"/></g>
    </g>
  </g>
}
