// What the first screen shows until there's a house on this device.
import ./cutaway { Cutaway }
import ./elevation
import ./example

const pictured = example.house(Moment.epoch())

// `children` are the buttons that get someone started.
pub view Welcome(children: view()) {
  <div class="welcome">
    <div class="pitch">
      <p class="kicker">"Flooded house reconnection form"</p>
      <h1>"Which circuits can have their power back?"</h1>
      <ol>
        <li>
          <strong>"Measure the flood lines."</strong>
          " The form finds every submerged part, and all that it feeds."
        </li>
        <li>
          <strong>"Repair, then test."</strong>
          " A reading counts only if it's newer than the circuit's last repair."
        </li>
        <li>
          <strong>"Print the request,"</strong>" and a label for each circuit that must stay off."
        </li>
      </ol>
      <div class="row">children()</div>
      <small class="muted">
        "Everything stays on this device. There's no account, and nothing is sent."
      </small>
    </div>
    <Cutaway home={pictured} drawing={elevation.of(pictured)}/>
  </div>
}
