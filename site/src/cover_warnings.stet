// What has to be done when a house no longer matches its latest request.
import icons { Icon }
import ./rules/house { House }
import ./rules/outdating
import ./rules/switching
import ./switches { SwitchOff }
import ./wording

// The heading isn't in one box with the list, so that it can stay in sight as the screen scrolls.
pub view SwitchOffNow(house_key: Str, home: House) {
  live circuits = switching.to_switch_off(home)

  if not @circuits.is_empty() {
    <p class="switch-off-now screen-only" role="alert">
      <Icon name={icons.triangle_alert}/>
      <span><strong>"Switch off now"</strong>": {wording.numbers(@circuits)}"</span>
    </p>
    <ul class="to-switch-off screen-only">
      for circuit in @circuits {
        <li>
          <span>
            <a href="/houses/{house_key}/circuits?circuit={circuit.id}">
              "Circuit {wording.heading(circuit)}"
            </a>
            ": {wording.lapses(home, circuit)}"
          </span>
          <SwitchOff
            house_key={house_key}
            circuit={circuit}
            aria-label="Mark switched off: circuit {circuit.breaker}"
          />
        </li>
      }
    </ul>
  }
}

pub view OutOfDate(home: House) {
  live changes = outdating.changes(home)

  if not @changes.is_empty() {
    <div class="alert warning screen-only out-of-date">
      <div>
        <strong>"Request {home.requests.size} is out of date. Tell the inspector."</strong>
        <ul>
          for at, change in @changes key at { <li>{wording.change(home, change)}</li> }
        </ul>
      </div>
    </div>
  }
}
