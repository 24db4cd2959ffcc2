// The buttons that record a switching.
import icons { Icon }
import ./houses
import ./rules/house { Circuit, House }
import ./rules/switching
import ./wording

pub view SwitchOn(house_key: Str, circuit: Circuit) {
  <button class="primary" on.click={switch_on(house_key, [circuit])}>
    <Icon name={icons.power}/>"Mark switched on"
  </button>
}

pub view SwitchAllOn(house_key: Str, home: House) {
  live waiting = home.circuits.filter(circuit => switching.power(home, circuit) == :requested)

  if not @waiting.is_empty() {
    <div class="row waiting">
      <p>"Covered by request {home.requests.size}, and not yet on: {wording.numbers(@waiting)}."</p>
      <button on.click={switch_on(house_key, @waiting)}>
        <Icon name={icons.power}/>"Mark all switched on"
      </button>
    </div>
  }
}

pub view SwitchOff(house_key: Str, circuit: Circuit, ...button) {
  <button on.click={switch_off(house_key, circuit)} ...>
    <Icon name={icons.power_off}/>"Mark switched off"
  </button>
}

fn switch_on(house_key: Str, circuits: [Circuit]) {
  (ids, clock) = (circuits.map(circuit => circuit.id), Clock.now())
  houses.change_with_undo(house_key, it => {
    switching.switch_on(edit it, ids, clock)
    "Switched on: {wording.numbers(circuits)}"
  })
}

fn switch_off(house_key: Str, circuit: Circuit) {
  clock = Clock.now()
  houses.change_with_undo(house_key, it => {
    switching.switch_off(edit it, circuit.id, clock)
    "Switched off: {wording.numbers([circuit])}"
  })
}
