// The panel's breakers, and all that's known about the circuit that's chosen.
import icons { Icon }
import ./breakers { Breakers }
import ./circuit_dialog { CircuitDialog }
import ./cutaway { Cutaway }
import ./elevation
import ./history_card { HistoryCard }
import ./house_frame { HouseFrame }
import ./houses
import ./readings_card { ReadingsCard }
import ./rules/house { Circuit, House }
import ./switches { SwitchAllOn }
import ./verdict { Verdict }
import ./wiring_card { WiringCard }
import ./wording

pub view CircuitsScreen(house_key: Text, edit circuit: Int = 0) at "/houses/{house_key}/circuits" {
  var is_adding = false
  live shown_id = if houses.all.get(house_key) is some(home) {
    to_show(home, @circuit)?.id
  } else {
    none
  }

  // A circuit that's shown for being the first has to stay, even once another is.
  task choose_what_is_shown {
    restart on @shown_id, @circuit

    if @shown_id is some(id) { @circuit = id }
  }

  <HouseFrame house_key={house_key} step={:circuits}>
    view screen(home) {
      chosen: read Circuit? = to_show(home, @circuit)
      <Breakers
        home={home}
        chosen={chosen?.id}
        on.choose={@circuit = value}
        on.add={@is_adding = true}
      />
      <SwitchAllOn house_key={house_key} home={home}/>
      if chosen is some(shown) {
        <CircuitDetail key={shown.id} house_key={house_key} home={home} circuit={shown}/>
      } else {
        <p class="empty">
          "Add a circuit for every breaker in the panel, including those that look dry."
        </p>
      }
      if @is_adding {
        <CircuitDialog
          house_key={house_key}
          home={home}
          circuit={none}
          on.save={@circuit = value}
          on.close={@is_adding = false}
        />
      }
    }
  </HouseFrame>
}

fn to_show(home: House, chosen_id: Int) -> read Circuit? {
  home.circuit(chosen_id) else home.circuits.first()
}

view CircuitDetail(house_key: Str, home: House, circuit: Circuit) {
  var is_editing = false
  live alone = House { ..home, circuits: [circuit] }

  <div class="row">
    <h2 class="circuit-title">"Circuit {wording.heading(circuit)}"</h2>
    <button class="ghost small" aria-label="Edit the circuit" on.click={@is_editing = true}>
      <Icon name={icons.pencil}/>"Edit"
    </button>
  </div>
  <div class="halves">
    <div class="stack">
      <Verdict house_key={house_key} home={home} circuit={circuit}/>
      <WiringCard house_key={house_key} home={home} circuit={circuit}/>
      <ReadingsCard house_key={house_key} home={home} circuit={circuit}/>
    </div>
    <div class="stack">
      if not home.rooms.is_empty() {
        <Cutaway home={@alone} drawing={elevation.of(@alone)}/>
      }
      <HistoryCard house_key={house_key} home={home} circuit={circuit}/>
    </div>
  </div>
  if @is_editing {
    <CircuitDialog
      house_key={house_key}
      home={home}
      circuit={circuit}
      on.close={@is_editing = false}
    />
  }
}
