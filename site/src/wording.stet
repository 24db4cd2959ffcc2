// How the form puts its findings into words. The screens, the request and the labels share these.
import locale
import ./rules/cover
import ./rules/flood
import ./rules/history { Entry }
import ./rules/house { Amount, Breaker, Circuit, Height, House, Reading, Refusal, Spot, Test }
import ./rules/outdating { Change }
import ./rules/readiness { Blocker }

pub fn number(amount: Amount) -> Text { amount.text().without_trailing_zeros() }

pub fn bound(test: Test) -> Str {
  if test.has_minimum { "at least" } else { "at most" }
}

pub fn flood_line(water: Height?) -> Text {
  match water {
    none => "Not measured"
    some(0) => "Dry"
    some(height) => "{height} cm"
  }
}

pub fn heading(circuit: Circuit) -> Text { numbered(circuit.breaker, circuit.name) }

fn numbered(breaker: Breaker, name: Str) -> Text { "{breaker} · {name}" }

pub fn numbers(circuits: [Circuit]) -> Text {
  noun = if circuits.size == 1 { "circuit" } else { "circuits" }
  "{noun} {locale.list(circuits.map(circuit => "{circuit.breaker}"))}"
}

pub fn place(home: House, spot: Spot) -> Text {
  "{home.room(spot.room)?.name else "Unknown room"}, {spot.height} cm up"
}

pub fn under_water(home: House, spot: Spot) -> Text {
  depth = (flood.water_in(home, spot.room) else panic("a submerged part has water")) - spot.height
  if depth == 0 { "Right at the flood line" } else { "{depth} cm under water" }
}

// Says why a part is affected, or returns none if it isn't.
pub fn cause(home: House, circuit: Circuit, at: Int) -> Text? {
  match try flood.cause(home, circuit, at) {
    :submerged => under_water(home, circuit.parts[at].spot)
    :fed_through(from) => "Fed through {circuit.parts[from].name}"
    :fed_by_panel => "Fed by the submerged panel"
  }
}

pub fn measurement(reading: Reading) -> Text { "{number(reading.value)} {reading.test.unit}" }

pub fn limit(home: House, test: Test) -> Text {
  amount = home.limits.of(test) else return "no limit given"
  "{bound(test)} {number(amount)} {test.unit}"
}

pub fn reason(home: House, circuit: Circuit, blocker: Blocker) -> Text {
  match blocker {
    :held_back => "The electrician is holding this circuit back."
    :panel(:submerged) => "The panel was under water, and hasn't been replaced."
    :panel(_) if home.panel is none => "The panel hasn't been placed."
    :panel(_) => "The panel is in a room with no flood line."
    :no_parts => "No wiring has been recorded."
    :part(at, :submerged) => "{circuit.parts[at].name} was under water, and is still connected."
    :part(at, :unmeasured) => "{circuit.parts[at].name} is in a room with no flood line."
    :part(at, _) => "{circuit.parts[at].name} is fed through a submerged part, and needs a check."
    :test(test, :failed(reading)) =>
      "{test.label} is {measurement(reading)}, and must be {limit(home, test)}."
    :test(test, :outdated(_)) => "{test.label} hasn't been measured since the latest repair."
    :test(test, :no_limit(_)) => "{test.label} has no limit from the inspector."
    :test(test, _) => "{test.label} hasn't been measured."
  }
}

// Says why the latest request doesn't cover a circuit.
pub fn lapses(home: House, circuit: Circuit) -> Text {
  latest = "request {home.requests.size}"
  cover.lapses(home, circuit)
    .map(lapse => match lapse {
      :not_requested => "No request covers it."
      :renumbered(was) => "It was circuit {was} on {latest}."
      :repairs_changed => "Its repairs have changed since {latest}."
      :not_ready(blocker) => reason(home, circuit, blocker)
    })
    .join(" ")
}

pub fn change(home: House, found: Change) -> Text {
  latest = home.requests.last() else panic("a change is from the latest request")
  match found {
    :corrected(particular) => {
      said = latest.sheet.says(particular)
      words = if said.is_blank() { "leaves it blank" } else { "says “{said}”" }
      "The {particular.noun} has changed. Request {latest.number} {words}."
    }
    :renumbered(circuit, was) => "Circuit {heading(circuit)} has been renumbered. Request {latest.number} keeps it off as circuit {was}."
    :uncovered(circuit) =>
      "Circuit {heading(circuit)} is no longer covered. {lapses(home, circuit)}"
    :gained(circuit) => "Circuit {heading(circuit)} has been added."
    :lost(line) => "Circuit {numbered(line.breaker, line.name)} has been removed."
  }
}

pub fn describe(circuit: Circuit, entry: Entry) -> Text {
  match entry {
    :work(id, work) =>
      "{work.action.label}: {circuit.parts.first_where(part => part.id == id)?.name else ""}"
    :reading(reading) => "{reading.test.label}: {measurement(reading)}"
    :new_panel(_) => "Replaced: Panel"
    :moved(moved) => "Repaired, then moved away: {moved.part_name}"
  }
}

pub fn refusal(why: Refusal) -> Text {
  match why {
    :gone => "That's no longer on the form."
    :in_the_future => "That time hasn't come yet."
    :before_the_flood(date) => "That's before the flood, which was on {locale.date(date)}."
    :after_entry(circuit, entry) =>
      after_entry("“{describe(circuit, entry)}” on circuit {circuit.breaker}", entry.earliest())
    :after_new_panel(at) => after_entry("“Replaced: Panel”", at)
    :cut_off_since =>
      "It's recorded as disconnected after that time. If it's connected now, leave the time blank."
    :room_name_taken => "Another room has that name."
    :breaker_taken => "Another circuit has that number."
    :room_in_use => "This room has wiring or the panel in it. Move or remove those first."
    :part_has_work => "Work is recorded on this part. If it was taken out, mark it disconnected."
    :feeds_itself => "A part can't be fed by something that it feeds."
    :circuit_is_live => "This circuit is live, so it can't be removed. Switch it off first."
    :not_covered => "A circuit can be switched on only while the latest request covers it."
    :draft => "A draft can't be issued."
    :switch_off_first => "This can't be issued while a circuit has to be switched off."
    :asks_for_nothing => "This can't be issued, since it would ask for nothing."
    :changed_meanwhile =>
      "Nothing was issued, since the house has just been changed. Check the preview again."
  }
}

fn after_entry(name: Str, at: Moment) -> Text {
  "That's after {name}, at {time(at)}. If that entry is a mistake, strike it out first."
}

pub fn time(at: Moment) -> Text { locale.date_time(at) }
