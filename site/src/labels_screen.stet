// A label to cut out for each circuit that must stay off.
import icons { Icon }
import locale
import time { Date }
import ./copy_warning { CopyWarning }
import ./house_frame { HouseFrame }
import ./rules/house { Circuit, House }
import ./rules/readiness
import ./rules/request
import ./when_field
import ./wording

const most_reasons = 3

pub view LabelsScreen(house_key: Text) at "/houses/{house_key}/labels" {
  var today = when_field.date_at(Clock.now())

  // The screen may be left open overnight.
  task follow_the_date {
    loop {
      await sleep(10s)
      @today = when_field.date_at(Clock.now())
    }
  }

  <HouseFrame house_key={house_key} step={:labels}>
    view screen(home) {
      off = request.of(home).off
      <CopyWarning house_key={house_key} address={home.address}/>
      if home.circuits.is_empty() {
        <p class="empty">"There are no circuits on the form yet."</p>
      } else if off.is_empty() {
        <p class="empty">"Every circuit is ready, so none needs a label."</p>
      } else {
        <div class="row screen-only">
          <p class="muted">"Cut these out, and attach each one to its breaker."</p>
          <button class="primary end" on.click={Window.print()}>
            <Icon name={icons.printer}/>"Print {off.size.with_noun("label", "labels")}"
          </button>
        </div>
        <div class="labels">
          for circuit in off { <Label home={home} circuit={circuit} today={@today}/> }
        </div>
      }
    }
  </HouseFrame>
}

view Label(home: House, circuit: Circuit, today: Date) {
  live blockers = readiness.blockers(home, circuit)

  <article class="tag">
    <p class="danger-band"><Icon name={icons.triangle_alert}/>"Danger"</p>
    <p class="order">"Do not switch on"</p>
    <h2><span class="breaker-number">"{circuit.breaker}"</span>" {circuit.name}"</h2>
    <ul>
      for blocker in @blockers.first_items(most_reasons) key blocker {
        <li>{wording.reason(home, circuit, blocker)}</li>
      }
      if @blockers.size > most_reasons {
        <li>"The request gives {@blockers.size - most_reasons} more."</li>
      }
    </ul>
    <p class="signed">
      <strong>{home.address}</strong>
      <span class="date">"Labeled on {locale.date(today)}"</span>
      "Only an electrician may remove this label. "
      if not home.crew.electrician.is_blank() { "Inspected by {home.crew.electrician}." }
    </p>
  </article>
}
