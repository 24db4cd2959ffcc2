// The houses that are saved in this browser. Every change to one goes through here.
import calls
import page
import storage
import widgets/toasts
import ./example
import ./rules/house { House, Refusal }
import ./rules/ids
import ./when_field
import ./wording

pub const example_key = "example"

live saved = storage.records<House>("houses")

pub live all = @saved.all
pub live is_loading = @saved.is_loading
pub live unreadable_count = @saved.unreadable.size

// Only a house that was started on this device has a key that begins with a number, and a later one
// has a higher number.
fn start_number(key: Str) -> Int? { key.cut('-').0.to_int() }

live last_key = @all.keys()
    .filter(key => start_number(key) is not none)
    .max_by(key => start_number(key) else 0)
  else ""

pub live last_started = @all.get(@last_key)

// Returns the new house's key.
pub fn start(home: House) -> Text {
  number = max(Clock.now().seconds(), (start_number(@last_key) else 0) + 1)
  key = "{number}-{page.uuid().first_bytes(8)}"
  @saved.set(key, home)
  key
}

pub fn add_loaded(home: House) { @saved.set("loaded-{page.uuid()}", home) }

pub fn add_example() {
  if @all.has(example_key) { return }
  now = Clock.now()
  flood_date = when_field.date_at(now).plus_days(-example.days_since_flood)

  // A form may still be open on an example that was deleted, so new ids start past any that it
  // gave.
  @saved.set(example_key, House { ..example.house(now), flood_date, retired_id: now.ms() })
}

pub fn remove(key: Str) { @saved.remove(key) }

// A screen changes a house by one of the next two. A change that's refused leaves the house as it
// was, and its message is shown.
pub fn change_without_undo<R: Owned>(
  key: Str,
  make_change: fn(edit House) -> R fails Refusal,
) -> R {
  apply(key, make_change).answer
}

// The change returns a notice of what it did, which is shown with an Undo button.
pub fn change_with_undo(key: Str, make_change: fn(edit House) -> Text fails Refusal) {
  Applied { answer: notice, before, stored } = take apply(key, make_change)
  if stored != before { offer_undo(key, notice, before, stored) }
}

data Applied<R> { answer: R, before: House, stored: House }

fn apply<R: Owned>(key: Str, make_change: fn(edit House) -> R fails Refusal) -> Applied<R> {
  before = copy (@all.get(key) else fail calls.invalid(wording.refusal(:gone)))
  var home = copy before
  answer = make_change(edit home) catch refusal { fail calls.invalid(wording.refusal(refusal)) }
  stored = store_change(key, before, home)
  Applied { answer, before, stored }
}

// Undo puts the whole house back, so it mustn't run once anything else has been entered.
action offer_undo(key: Text, notice: Text, before: House, stored: House) {
  restart if running

  if not await toasts.show_with_button(notice, "Undo") { return }
  if @all.get(key) == stored {
    _ = store(key, stored, before)
  } else {
    toasts.show("That can't be undone, since the house has been changed again.", kind: :warning)
  }
}

// Every change but Undo passes through this, for the claims in app.stet.
fn store_change(key: Str, before: House, take after: House) -> House { store(key, before, after) }

// Returns the house as it was stored, with the ids that it has lost retired.
fn store(key: Str, before: House, take after: House) -> House {
  stored = ids.retire_lost(before, after)
  write(key, before, stored)
  stored
}

// It's given the house as it was so that a claim in app.stet can compare the two.
fn write(key: Str, _before: House, after: House) { @saved.set(key, after) }
