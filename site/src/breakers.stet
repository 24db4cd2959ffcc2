// A row of breakers, as in the panel itself. A lever is up when its circuit is live.
import icons { Icon }
import ./rules/house { House }
import ./rules/switching

pub view Breakers(home: House, chosen: Int?, on.choose: Int, on.add) {
  <div class="rail" role="group" aria-label="Circuits">
    for circuit in home.circuits {
      power = switching.power(home, circuit)
      <button
        class="plain breaker"
        class.ready={power is :ready | :requested | :on}
        data-power={power}
        aria-pressed={circuit.id == chosen}
        on.click={on.choose(circuit.id)}
      >
        <span class="lever"></span>
        <strong>"{circuit.breaker}"</strong>
        <span class="state">{power.label}</span>
        <span class="name">{circuit.name}</span>
      </button>
    }
    <button class="plain spare" on.click={on.add()}>
      <Icon name={icons.plus}/>"Add a circuit"
    </button>
  </div>
}
