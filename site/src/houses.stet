// The houses that are saved in this browser. Every change to one goes through here.
import calls
import page
import storage
import ./example
import ./rules/house { House, Refusal }

pub const example_key = "example"

live saved = storage.records<House>("houses")

pub live all = @saved.all
pub live is_loading = @saved.is_loading

// Returns the new house's key. Keys sort in the order that their houses were started.
pub fn add(home: House) -> Text {
  key = "{Clock.now().seconds()}-{page.uuid().first_bytes(8)}"
  @saved.set(key, home)
  key
}

pub fn add_example() {
  if not @all.has(example_key) { @saved.set(example_key, example.house(Clock.now())) }
}

pub fn remove(key: Str) { @saved.remove(key) }

// Saves a change. One that's refused leaves the house as it was, and its message is shown.
pub fn change<R: Owned>(key: Str, make_change: fn(edit House) -> R fails Refusal) -> R {
  var home = copy (@all.get(key) else fail calls.invalid(Refusal.gone.message))
  answer = make_change(edit home) catch refusal { fail calls.invalid(refusal.message) }
  @saved.set(key, home)
  answer
}
