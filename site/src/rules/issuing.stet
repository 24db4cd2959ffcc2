// What the next request asks for, and issuing it.
import ./cover
import ./house { Circuit, House, Refusal }
import ./issued { Issued, Line, Listing }
import ./readiness
import ./sheet { Sheet }
import ./switching

pub fn listing(home: House, circuit: Circuit) -> Listing {
  if not readiness.is_ready(home, circuit) { return :kept_off }
  if switching.is_live(circuit) { :already_on } else { :asked }
}

pub fn listed_as(home: House, wanted: Listing) -> List<Circuit> {
  home.circuits.filter(circuit => listing(home, circuit) == wanted)
}

pub fn labels_to_take_off(home: House) -> List<Circuit> {
  listed_as(home, :asked).filter(circuit => {
    home.requests.any(earlier => earlier.line_for(circuit.id)?.listing == :kept_off)
  })
}

// A request is a draft until it has all of these.
pub table Detail | label: Str {
  flood_date     | "the flood's date"
  electrician    | "the electrician's name"
  license        | "the license number"
  inspector      | "the inspector's name"
}

pub fn missing_details(home: House) -> List<Detail> {
  var missing = List<Detail>()
  if home.flood_date is none { missing.push(:flood_date) }
  if home.crew.electrician.is_blank() { missing.push(:electrician) }
  if home.crew.license.is_blank() { missing.push(:license) }
  if home.crew.inspector.is_blank() { missing.push(:inspector) }
  missing
}

// Returns why the next request can't be issued, or none if it can.
pub fn obstacle(home: House) -> Refusal? {
  if not missing_details(home).is_empty() { return :draft }
  if not switching.to_switch_off(home).is_empty() { return :switch_off_first }
  if listed_as(home, :asked).is_empty() and not cover.is_out_of_date(home) {
    return :asks_for_nothing
  }

  none
}

pub fn next_number(home: House) -> Int { home.requests.size + 1 }

pub fn issue(edit home: House, clock: Moment, sheet: Sheet) {
  if obstacle(home) is some(why) { fail why }
  lines = home.circuits.map(circuit => line_for(home, circuit))
  home.requests.push(Issued { number: next_number(home), at: clock, lines, sheet })
}

fn line_for(home: House, circuit: Circuit) -> Line {
  Line {
    circuit_id: circuit.id,
    breaker: circuit.breaker,
    name: circuit.name,
    listing: listing(home, circuit),
    repairs: cover.repairs_of(home, circuit),
  }
}
