// A row of breakers, as in the panel itself. A lever is up when its circuit is ready.
import icons { Icon }
import ./rules/house { House }
import ./rules/readiness

pub view Breakers(home: House, chosen: Int?, on.choose: Int, on.add) {
  <div class="rail" role="group" aria-label="Circuits">
    for circuit in home.circuits {
      is_ready = readiness.is_ready(home, circuit)
      <button
        class="plain breaker"
        class.ready={is_ready}
        aria-pressed={circuit.id == chosen}
        on.click={on.choose(circuit.id)}
      >
        <span class="lever"></span>
        <strong>"{circuit.breaker}"</strong>
        <span class="state">
          if is_ready { "Ready" } else { "Off" }
        </span>
        <span class="name">{circuit.name}</span>
      </button>
    }
    <button class="plain spare" on.click={on.add()}>
      <Icon name={icons.plus}/>"Add a circuit"
    </button>
  </div>
}
