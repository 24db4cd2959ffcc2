// A circuit's tests beside their limits, and the form for new readings.
import calls
import ./recording
import ./rules/house { Amount, Circuit, House, Test }
import ./rules/logbook { Measurement }
import ./rules/readings { Outcome }
import ./when_field { WhenField }
import ./wording

data Entered { insulation: Amount?, continuity: Amount?, trip_time: Amount?, typed: Moment? }

fn measurements_in(entered: Entered) -> List<Measurement> {
  values = [
    (Test.insulation, entered.insulation),
    (Test.continuity, entered.continuity),
    (Test.trip_time, entered.trip_time),
  ]
  values.filter_map(((test, amount)) => amount.map(value => Measurement { test, value }))
}

pub view ReadingsCard(house_key: Str, home: House, circuit: Circuit) {
  fn save(entered: Entered) {
    measurements = measurements_in(entered)
    if measurements.is_empty() { fail calls.invalid("Enter at least one reading.") }
    if entered.trip_time == 0.0 {
      advice =
        "Nothing trips in 0 ms. If it didn't trip, enter the longest time that your tester shows."
      fail calls.invalid(advice, field: "trip_time")
    }

    recording.readings(house_key, circuit.id, measurements, entered.typed)
  }

  <section class="card stack">
    <h3>"Meter readings"</h3>
    <form
      on.submit={
        save(form)
        form.reset()
      }
    >
      <div class="meters">
        for test in Test.all if readings.needs(circuit, test) {
          <div class="meter">
            <Display
              test={test}
              limit={wording.limit(home, test)}
              outcome={readings.outcome(home, circuit, test)}
            />
            <label>
              <span class="sr-only">"New {test.label}"</span>
              <input
                name={test.name}
                inputmode="decimal"
                autocomplete="off"
                placeholder="New, in {test.unit}"
              />
            </label>
          </div>
        }
      </div>
      <div class="pair">
        <WhenField label="Measured at"/>
        <button class="primary">"Record readings"</button>
      </div>
    </form>
  </section>
}

view Display(test: Test, limit: Str, outcome: Outcome) {
  <div
    class="display"
    class.passed={outcome is :passed(_)}
    class.failed={outcome is :failed(_)}
    class.outdated={outcome is :outdated(_)}
  >
    <small>{test.label}</small>
    <span class="value">
      if outcome.reading() is some(reading) { {wording.measurement(reading)} } else { "—" }
    </span>
    <strong class="outcome">{summary(outcome)}</strong>
    <small class="limit">{limit}</small>
  </div>
}

table summary(outcome: Outcome) -> Str {
  :untested    => "Not measured"
  :outdated(_) => "Before a repair"
  :no_limit(_) => "Can't be judged"
  :failed(_)   => "Fails"
  :passed(_)   => "Passes"
}
