// The houses that are saved in this browser. Every change to one goes through here.
import calls
import page
import storage
import widgets/toasts
import ./example
import ./rules/house { House, Refusal }
import ./rules/ids
import ./when_field
import ./wording

pub const example_key = "example"

live saved = storage.records<House>("houses")

pub live all = @saved.all
pub live is_loading = @saved.is_loading
pub live unreadable_count = @saved.unreadable.size

// Only a house that was started on this device has a key that begins with a number, and a later one
// has a higher number.
fn start_number(key: Str) -> Int? { key.cut('-').0.to_int() }

live last_key = @all.keys()
    .filter(key => start_number(key) is not none)
    .max_by(key => start_number(key) else 0)
  else ""

pub live last_started = @all.get(@last_key)

// Returns the new house's key.
pub fn start(home: House) -> Text {
  number = max(Clock.now().seconds(), (start_number(@last_key) else 0) + 1)
  key = "{number}-{page.uuid().first_bytes(8)}"
  @saved.set(key, home)
  key
}

pub fn add_loaded(home: House) { @saved.set("loaded-{page.uuid()}", home) }

pub fn add_example() {
  if @all.has(example_key) { return }
  now = Clock.now()
  flood_date = when_field.date_at(now).plus_days(-example.days_since_flood)

  // A form may still be open on an example that was deleted, so new ids start past any that it
  // gave.
  @saved.set(example_key, House { ..example.house(now), flood_date, retired_id: now.ms() })
}

pub fn remove(key: Str) { @saved.remove(key) }

// Saves a change. One that's refused leaves the house as it was, and its message is shown.
pub fn change<R: Owned>(key: Str, make_change: fn(edit House) -> R fails Refusal) -> R {
  before = copy (@all.get(key) else fail calls.invalid(wording.refusal(:gone)))
  var home = copy before
  answer = make_change(edit home) catch refusal { fail calls.invalid(wording.refusal(refusal)) }
  save_change(key, before, home)
  answer
}

// These are given the house as it was so that the claims in app.stet can compare the two. Undo
// goes through only the second.
pub fn save_change(key: Str, before: House, after: House) {
  store(key, before, ids.retire_lost(before, after))
}

pub fn store(key: Str, _before: House, after: House) { @saved.set(key, after) }

// Saves a change, says what was done, and offers to undo it.
pub fn change_aloud(key: Str, notice: Str, make_change: fn(edit House) fails Refusal) {
  change_and_report(key, (edit home) => {
    make_change(edit home)
    notice
  })
}

// The same, for a change that returns its own notice.
pub fn change_and_report(key: Str, make_change: fn(edit House) -> Text fails Refusal) {
  (before, notice, after) = change(key, (edit home) => {
    before = copy home
    notice = make_change(edit home)
    (before, notice, copy home)
  })

  if after != before {
    offer_undo(key, notice, before, ids.retire_lost(before, after))
  }
}

// Undo puts the whole house back, so it mustn't run once anything else has been entered.
action offer_undo(key: Text, notice: Text, before: House, after: House) {
  restart if running

  if not await toasts.show_with_button(notice, "Undo") { return }
  if @all.get(key) == after {
    store(key, after, ids.retire_lost(after, before))
  } else {
    toasts.show("That can't be undone, since the house has been changed again.", kind: :warning)
  }
}
