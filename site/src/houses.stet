// The houses that are saved in this browser. Every change to one goes through here.
import page
import storage
import ./example
import ./rules/house { House }

pub const example_key = "example"

live saved = storage.records<House>("houses")

pub live all = @saved.all
pub live is_loading = @saved.is_loading

// Returns the new house's key. Keys sort in the order that their houses were started.
pub fn add(home: House) -> Text {
  key = "{Clock.now().seconds()}-{page.uuid().first_bytes(8)}"
  @saved.set(key, home)
  key
}

pub fn add_example() {
  if not @all.has(example_key) { @saved.set(example_key, example.house(Clock.now())) }
}
