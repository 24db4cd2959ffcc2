// How the form puts its findings into words. The screens, the request and the labels share these.
import ./rules/flood
import ./rules/house { Amount, Circuit, Height, House, Spot, Test }

pub fn number(amount: Amount) -> Text { amount.text().without_trailing_zeros() }

pub fn bound(test: Test) -> Str {
  if test.has_minimum { "at least" } else { "at most" }
}

pub fn flood_line(water: Height?) -> Text {
  match water {
    none => "Not measured"
    some(0) => "Dry"
    some(height) => "{height} cm"
  }
}

pub fn place(home: House, spot: Spot) -> Text {
  "{home.room(spot.room)?.name else "Unknown room"}, {spot.height} cm up"
}

pub fn under_water(home: House, spot: Spot) -> Text {
  depth = (flood.water_in(home, spot.room) else panic("a submerged part has water")) - spot.height
  if depth == 0 { "Right at the flood line" } else { "{depth} cm under water" }
}

// Says why a part is affected, or returns none if it isn't.
pub fn cause(home: House, circuit: Circuit, at: Int) -> Text? {
  match try flood.cause(home, circuit, at) {
    :submerged => under_water(home, circuit.parts[at].spot)
    :fed_through(from) => "Fed through {circuit.parts[from].name}"
    :fed_by_panel => "Fed by the submerged panel"
  }
}
