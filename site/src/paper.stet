// A request, laid out as the sheet that's printed and signed.
import ./affected_table { AffectedTable }
import ./ready_table { ReadyTable }
import ./rules/sheet { Fact, OffCircuit, Sheet }

pub type Status = draft | preview | current | out_of_date | replaced

pub view Paper(sheet: Sheet, number: Int, status: Status) {
  live is_issued = status is not :draft | :preview

  <article class="paper light" data-scope={sheet.scope}>
    <Mark number={number} status={status}/>
    <header>
      <p class="kicker">
        if status == :draft {
          "Draft, not to be signed"
        } else {
          "Electrical inspection after a flood"
        }
      </p>
      <h2>{sheet.title}</h2>
      if @is_issued {
        <p class="reference">"Request {number}, issued {sheet.issued_at}"</p>
      }
      <p class="summary">{sheet.summary}</p>
      for at, note in sheet.notes key at { <p class="note">{note}</p> }
    </header>
    <Particulars facts={sheet.particulars}/>
    if not sheet.to_restore.is_empty() {
      <section class="to-restore">
        <h3>"Circuits to restore"</h3>
        <ReadyTable rows={sheet.to_restore} label="Circuits to restore"/>
      </section>
    }
    if not sheet.already_on.is_empty() {
      <section class="already-on">
        <h3>"Circuits that are already on"</h3>
        <ReadyTable rows={sheet.already_on} label="Circuits that are already on"/>
      </section>
    }
    if not sheet.off.is_empty() { <OffCircuits circuits={sheet.off}/> }
    <section>
      <h3>"Affected parts"</h3>
      <AffectedTable rows={sheet.affected}/>
    </section>
    if @is_issued {
      // The signatures may be printed on another page, so they're marked too.
      <footer><Mark number={number} status={status}/><Signatures/></footer>
    }
  </article>
}

view Mark(number: Int, status: Status) {
  match status {
    :current => {}
    :draft | :preview => <p class="mark unissued">
      <strong>"Preview"</strong>" Request {number} hasn't been issued."
    </p>
    :out_of_date => <p class="mark">
      <strong>"Out of date"</strong>" The form has changed since request {number} was issued."
    </p>
    :replaced => <p class="mark">
      <strong>"Replaced"</strong>" Request {number + 1} took the place of this one."
    </p>
  }
}

view Particulars(facts: [Fact]) {
  <dl>
    for at, fact in facts key at {
      <div class.whole-row={fact.is_long}>
        <dt>{fact.label}</dt>
        <dd>
          if fact.text.is_blank() { "—" } else { {fact.text} }
        </dd>
      </div>
    }
  </dl>
}

view OffCircuits(circuits: [OffCircuit]) {
  <section>
    <h3>"Circuits that must stay off"</h3>
    for at, off in circuits key at {
      <div class="off-circuit">
        <h4>{off.circuit}</h4>
        <ul>
          for place, reason in off.reasons key place { <li>{reason}</li> }
        </ul>
      </div>
    }
  </section>
}

view Signatures() {
  <p>
    "Every circuit in the panel is listed here, and these are the repairs and readings that I made."
  </p>
  <div class="lines">
    <span>"Electrician's signature and date"</span>
    <span>"Inspector's signature and date"</span>
  </div>
}
