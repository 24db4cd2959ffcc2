// The request for reconnection, laid out as the sheet that's printed and signed.
import icons { Icon }
import locale
import ./affected_table { AffectedTable }
import ./copy_warning { CopyWarning }
import ./house_frame { HouseFrame }
import ./ready_table { ReadyTable }
import ./rules/house { Circuit, House, Test }
import ./rules/readiness
import ./rules/request { Request, Scope }
import ./wording

pub view RequestScreen(house_key: Text) at "/houses/{house_key}/request" {
  <HouseFrame house_key={house_key} step={:request}>
    view screen(home) {
      asked = request.of(home)
      missing = missing_details(home)
      <div class="row screen-only">
        <CopyWarning house_key={house_key} address={home.address}/>
        if not missing.is_empty() {
          <p class="alert warning">
            <span>
              "Before it's printed, "
              <a href="/houses/{house_key}/job">"enter {locale.list(missing)}"</a> "."
            </span>
          </p>
        }
        <button
          class="primary end"
          disabled={asked.scope == :nothing or not missing.is_empty()}
          on.click={Window.print()}
        >
          <Icon name={icons.printer}/>"Print the request"
        </button>
      </div>
      <Paper home={home} asked={asked} is_draft={not missing.is_empty()}/>
    }
  </HouseFrame>
}

fn missing_details(home: House) -> List<Text> {
  var missing = List<Text>()
  if home.flood_date is none { missing.push("the flood's date") }
  if home.crew.electrician.is_blank() { missing.push("the electrician's name") }
  if home.crew.license.is_blank() { missing.push("the license number") }
  if home.crew.inspector.is_blank() { missing.push("the inspector's name") }
  missing
}

view Paper(home: House, asked: Request, is_draft: Bool) {
  <article class="paper light" data-scope={asked.scope}>
    <header>
      <p class="kicker">
        if is_draft { "Draft, not to be signed" } else { "Electrical inspection after a flood" }
      </p>
      <h2>{title(asked.scope)}</h2>
      <p class="summary">{summary(asked)}</p>
    </header>
    <Particulars home={home}/>
    if not asked.ready.is_empty() {
      <section>
        <h3>"Circuits to restore"</h3>
        <ReadyTable home={home} circuits={asked.ready}/>
      </section>
    }
    if not asked.off.is_empty() { <OffCircuits home={home} circuits={asked.off}/> }
    <section>
      <h3>"Affected parts"</h3>
      <AffectedTable home={home}/>
    </section>
    if asked.scope != :nothing and not is_draft { <Signatures/> }
  </article>
}

table title(scope: Scope) -> Str {
  :full    => "Request for full reconnection"
  :partial => "Request for partial reconnection"
  :nothing => "Not ready for reconnection"
}

fn summary(asked: Request) -> Text {
  match asked.scope {
    :full => "Please restore the supply to every circuit."
    :partial =>
      "Please restore the supply to {numbers(asked.ready)} only, and keep {numbers(asked.off)} off."
    :nothing => "No circuit is ready, so the supply must stay off."
  }
}

fn numbers(circuits: [Circuit]) -> Text {
  noun = if circuits.size == 1 { "circuit" } else { "circuits" }
  "{noun} {locale.list(circuits.map(circuit => "{circuit.breaker}"))}"
}

view Particulars(home: House) {
  live flood_lines = home.rooms.map(room => "{room.name}: {wording.flood_line(room.water)}")
  live limits = Test.all.map(test => "{test.label}: {wording.limit(home, test)}")

  <dl>
    <Fact label="Address" text={home.address}/>
    <Fact label="Meter" text={home.meter}/>
    <Fact label="Panel" text={home.panel.map(spot => wording.place(home, spot)) else ""}/>
    <Fact label="Electrician" text={home.crew.electrician}/>
    <Fact label="License" text={home.crew.license}/>
    <Fact label="Inspector" text={home.crew.inspector}/>
    <Fact label="Date of the flood" text={home.flood_date.map(day => locale.date(day)) else ""}/>
    <Fact label="Flood lines" text={@flood_lines.join(" · ")} class="whole-row"/>
    <Fact label="The inspector's limits" text={@limits.join(" · ")} class="whole-row"/>
  </dl>
}

view Fact(label: Str, text: Str, ...div) {
  <div ...>
    <dt>{label}</dt>
    <dd>
      if text.is_blank() { "—" } else { {text} }
    </dd>
  </div>
}

view OffCircuits(home: House, circuits: [Circuit]) {
  <section>
    <h3>"Circuits that must stay off"</h3>
    for circuit in circuits {
      <div class="off-circuit">
        <h4>"{circuit.breaker} · {circuit.name}"</h4>
        <ul>
          for blocker in readiness.blockers(home, circuit) key blocker {
            <li>{wording.reason(home, circuit, blocker)}</li>
          }
        </ul>
      </div>
    }
  </section>
}

view Signatures() {
  <footer>
    <p>
      "Every circuit in the panel is listed here, and these are the repairs and readings that I made."
    </p>
    <div class="lines">
      <span>"Electrician's signature and date"</span>
      <span>"Inspector's signature and date"</span>
    </div>
  </footer>
}
