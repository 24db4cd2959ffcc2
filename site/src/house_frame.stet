// What surrounds each of a house's screens: its steps, its address and where its request stands.
import icons { Icon }
import widgets/dialog
import widgets/toasts
import widgets/tooltips
import ./badges { ScopeBadge }
import ./cover_warnings { SwitchOffNow }
import ./houses
import ./rules/house { House }
import ./rules/request

pub table Step | label: Str {
  job          | "Job"
  flood        | "Flood"
  circuits     | "Circuits"
  request      | "Request"
  labels       | "Labels"
}

fn icon_of(step: Step) -> icons.Drawing {
  match step {
    :job => icons.clipboard_pen
    :flood => icons.ruler
    :circuits => icons.plug_zap
    :request => icons.file_check
    :labels => icons.tag
  }
}

// `screen` is drawn only once the house has been found.
pub view HouseFrame(house_key: Str, step: Step, screen: view(House)) {
  live found = houses.all.get(house_key)

  <div class="shell">
    <header>
      <a class="brand" href="/"><Icon name={icons.waves}/>"Floodline"</a>
      <nav aria-label="Steps">
        for each in Step.all {
          <a href="/houses/{house_key}/{each.name}" aria-current={if each == step { "page" }}>
            <Icon name={icon_of(each)}/>
            {each.label}
          </a>
        }
      </nav>
      <a class="button ghost" href="/"><Icon name={icons.house}/>"All houses"</a>
    </header>
    <main class="flow">
      if @found is some(home) {
        <title>"{step.label} · {home.address}"</title>
        <header class="screen-only">
          <h1>{home.address}</h1>
          <ScopeBadge scope={request.of(home).scope}/>
        </header>
        <SwitchOffNow house_key={house_key} home={home}/>
        screen(home)
        if Step.all.get(Int(step) + 1) is some(next) {
          <div class="row screen-only">
            <a class="button end" href="/houses/{house_key}/{next.name}">
              "Next: {next.label}"<Icon name={icons.arrow_right}/>
            </a>
          </div>
        }
      } else if not houses.is_loading {
        <title>"Not found"</title>
        <h1>"This house isn't on this device"</h1>
        <p><a href="/">"See the houses that are"</a></p>
      }
    </main>
    <dialog.ConfirmDialog/>
    <toasts.ToastList/>
    <tooltips.Tooltips/>
  </div>
}
