// Whether a circuit is ready, or else what has to be done before it is.
import icons { Icon }
import ./rules/house { Action, Circuit, House }
import ./rules/readiness { Blocker }
import ./rules/repairs { Standing }
import ./wording
import ./work_dialog

pub view Verdict(house_key: Str, home: House, circuit: Circuit) {
  live blockers = readiness.blockers(home, circuit)

  <section class="verdict" class.ready={@blockers.is_empty()}>
    if @blockers.is_empty() {
      <h3 role="status"><Icon name={icons.circle_check}/>"Ready for power"</h3>
      <p>
        "No affected part is connected and unresolved, and every test has passed since the latest repair."
      </p>
    } else {
      <h3 role="status"><Icon name={icons.zap_off}/>"Must stay off"</h3>
      <ul tabindex="-1">
        for blocker in @blockers key blocker {
          <li>
            <span class="reason">{wording.reason(home, circuit, blocker)}</span>
            <Remedy house_key={house_key} circuit={circuit} blocker={blocker}/>
          </li>
        }
      </ul>
    }
  </section>
}

view Remedy(house_key: Str, circuit: Circuit, blocker: Blocker) {
  match blocker {
    :panel(_) | :part(_, :unmeasured) => <a href="/houses/{house_key}/flood">"Go to Flood"</a>
    :test(_, :no_limit(_)) => <a href="/houses/{house_key}/job">"Enter the limit"</a>
    :part(at, standing) => {
      part = circuit.parts.get(at) else return
      for action in quick_actions(standing) {
        <button
          class="small"
          aria-label="Mark {action.label.lower_ascii()}: {part.name}"
          on.click={work_dialog.record(house_key, circuit.id, part, action, none)}
        >
          "Mark {action.label.lower_ascii()}"
        </button>
      }
    }
    else => {}
  }
}

fn quick_actions(standing: Standing) -> List<Action> {
  if standing == :submerged { [:replaced, :disconnected] } else { [:checked] }
}
