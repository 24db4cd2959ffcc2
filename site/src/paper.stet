// A request, laid out as the sheet that's printed and signed.
import ./affected_table { AffectedTable }
import ./ready_table { ReadyTable }
import ./rules/sheet { Fact, OffCircuit, Sheet }

pub view Paper(sheet: Sheet, is_draft: Bool) {
  <article class="paper light" data-scope={sheet.scope}>
    <header>
      <p class="kicker">
        if is_draft { "Draft, not to be signed" } else { "Electrical inspection after a flood" }
      </p>
      <h2>{sheet.title}</h2>
      <p class="summary">{sheet.summary}</p>
    </header>
    <Particulars facts={sheet.particulars}/>
    if not sheet.to_restore.is_empty() {
      <section>
        <h3>"Circuits to restore"</h3>
        <ReadyTable rows={sheet.to_restore}/>
      </section>
    }
    if not sheet.off.is_empty() { <OffCircuits circuits={sheet.off}/> }
    <section>
      <h3>"Affected parts"</h3>
      <AffectedTable rows={sheet.affected}/>
    </section>
    if sheet.scope != :nothing and not is_draft { <Signatures/> }
  </article>
}

view Particulars(facts: [Fact]) {
  <dl>
    for at, fact in facts key at {
      <div class.whole-row={fact.is_long}>
        <dt>{fact.label}</dt>
        <dd>
          if fact.text.is_blank() { "—" } else { {fact.text} }
        </dd>
      </div>
    }
  </dl>
}

view OffCircuits(circuits: [OffCircuit]) {
  <section>
    <h3>"Circuits that must stay off"</h3>
    for at, off in circuits key at {
      <div class="off-circuit">
        <h4>{off.circuit}</h4>
        <ul>
          for place, reason in off.reasons key place { <li>{reason}</li> }
        </ul>
      </div>
    }
  </section>
}

view Signatures() {
  <footer>
    <p>
      "Every circuit in the panel is listed here, and these are the repairs and readings that I made."
    </p>
    <div class="lines">
      <span>"Electrician's signature and date"</span>
      <span>"Inspector's signature and date"</span>
    </div>
  </footer>
}
