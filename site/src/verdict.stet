// Whether a circuit is ready or live, or else what has to be done before it is.
import icons { Icon }
import ./recording
import ./rules/house { Action, Circuit, House }
import ./rules/readiness { Blocker }
import ./rules/repairs { Standing }
import ./rules/switching { Power }
import ./switches { SwitchOff, SwitchOn }
import ./wording

pub view Verdict(house_key: Str, home: House, circuit: Circuit) {
  live blockers = readiness.blockers(home, circuit)
  live power = switching.power(home, circuit)

  <section class="verdict" class.ready={@power is :ready | :requested | :on}>
    <h3 role="status">
      match @power {
        :off => { <Icon name={icons.zap_off}/>"Must stay off" }
        :ready | :requested => { <Icon name={icons.circle_check}/>"Ready for power" }
        :on => { <Icon name={icons.zap}/>{@power.label} }
        :must_go_off => { <Icon name={icons.triangle_alert}/>{@power.label} }
      }
    </h3>
    if not @blockers.is_empty() {
      <ul tabindex="-1">
        for blocker in @blockers key blocker {
          <li>
            <span class="reason">{wording.reason(home, circuit, blocker)}</span>
            <Remedy house_key={house_key} circuit={circuit} blocker={blocker}/>
          </li>
        }
      </ul>
    } else if @power != :must_go_off {
      <p>
        "No affected part is connected and unresolved, and every test has passed since the latest repair."
      </p>
    }
    if @power != :off {
      <div class="row switch">
        <p>{cover_note(home, @power)}</p>
        if @power == :requested { <SwitchOn house_key={house_key} circuit={circuit}/> }
        if switching.is_live(circuit) { <SwitchOff house_key={house_key} circuit={circuit}/> }
      </div>
    }
  </section>
}

fn cover_note(home: House, power: Power) -> Text {
  match power {
    :requested | :on => "Request {home.requests.size} covers it."
    :must_go_off => "It's live, and request {home.requests.size} doesn't cover it."
    :off | :ready => "It can't be switched on until an issued request covers it."
  }
}

view Remedy(house_key: Str, circuit: Circuit, blocker: Blocker) {
  match blocker {
    :panel(_) | :part(_, :unmeasured) => <a href="/houses/{house_key}/flood">"Go to Flood"</a>
    :test(_, :no_limit(_)) => <a href="/houses/{house_key}/job">"Enter the limit"</a>
    :part(at, standing) => {
      part = circuit.parts.get(at) else return
      for action in quick_actions(standing) {
        <button
          class="small"
          aria-label="Mark {action.label.lower_ascii()}: {part.name}"
          on.click={recording.work(house_key, circuit.id, part, action, none)}
        >
          "Mark {action.label.lower_ascii()}"
        </button>
      }
    }
    else => {}
  }
}

fn quick_actions(standing: Standing) -> List<Action> {
  if standing == :submerged { [:replaced, :disconnected] } else { [:checked] }
}
