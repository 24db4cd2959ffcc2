// What the next request asks for, and issuing it.
import ./cover
import ./house { Circuit, House, Refusal }
import ./issued { Issued, Line, Listing }
import ./outdating
import ./readiness
import ./sheet { Sheet }
import ./switching

pub fn listing(home: House, circuit: Circuit) -> Listing {
  if not readiness.is_ready(home, circuit) { return :kept_off }
  if switching.is_live(circuit) { :already_on } else { :asked }
}

pub fn listed_as(home: House, wanted: Listing) -> List<Circuit> {
  claim result == home.circuits.filter(circuit => belongs_under(wanted, home, circuit))

  home.circuits.filter(circuit => listing(home, circuit) == wanted)
}

pub fn labels_to_take_off(home: House) -> List<Circuit> {
  claim every circuit: Circuit {
    result.has(circuit)
      == (home.circuits.has(circuit)
        and belongs_under(:asked, home, circuit)
        and (any earlier in home.requests {
          earlier.line_for(circuit.id) is some(line) and line.listing == :kept_off
        }))
  }

  listed_as(home, :asked).filter(circuit => {
    home.requests.any(earlier => earlier.line_for(circuit.id)?.listing == :kept_off)
  })
}

// A request is a draft until it has all of these.
pub table Detail | label: Str {
  flood_date     | "the flood's date"
  electrician    | "the electrician's name"
  license        | "the license number"
  inspector      | "the inspector's name"
}

pub fn missing_details(home: House) -> List<Detail> {
  var missing = List<Detail>()
  if home.flood_date is none { missing.push(:flood_date) }
  if home.crew.electrician.is_blank() { missing.push(:electrician) }
  if home.crew.license.is_blank() { missing.push(:license) }
  if home.crew.inspector.is_blank() { missing.push(:inspector) }
  missing
}

// Returns why the next request can't be issued, or none if it can.
pub fn obstacle(home: House) -> Refusal? {
  if not missing_details(home).is_empty() { return :draft }
  if not switching.to_switch_off(home).is_empty() { return :switch_off_first }
  if listed_as(home, :asked).is_empty() and not outdating.is_out_of_date(home) {
    return :asks_for_nothing
  }

  none
}

pub fn next_number(home: House) -> Int { home.requests.size + 1 }

pub fn issue(edit home: House, clock: Moment, sheet: Sheet) {
  claim succeeds == may_be_issued(old home)
  claim if fails { identical(home, old home) }

  // It adds one request, with a line for each circuit, and leaves the earlier ones as they were.
  claim identical(home, House { ..old home, requests: home.requests })
  claim if succeeds {
    home.requests.last() is some(latest)
      and home.requests == old home.requests + [latest]
      and (latest.number, latest.at, latest.sheet) == (home.requests.size, clock, sheet)
      and latest.lines.size == home.circuits.size
      and (every at, circuit in home.circuits {
        line = latest.lines[at]
        (line.circuit_id, line.breaker) == (circuit.id, circuit.breaker)
          and belongs_under(line.listing, home, circuit)
          and cover.are_its_repairs(line.repairs, home, circuit)
      })
  }

  // No request asks for a circuit that isn't ready, or says that one is on, or says that a live one
  // is off.
  claim if succeeds and home.requests.last() is some(latest) {
    every at, circuit in home.circuits {
      if latest.lines[at].listing == :kept_off {
        not switching.is_live(circuit)
      } else {
        readiness.may_be_restored(home, circuit)
      }
    }
  }

  if obstacle(home) is some(why) { fail why }
  lines = home.circuits.map(circuit => line_for(home, circuit))
  home.requests.push(Issued { number: next_number(home), at: clock, lines, sheet })
}

fn line_for(home: House, circuit: Circuit) -> Line {
  Line {
    circuit_id: circuit.id,
    breaker: circuit.breaker,
    name: circuit.name,
    listing: listing(home, circuit),
    repairs: cover.repairs_of(home, circuit),
  }
}

spec fn belongs_under(listed: Listing, home: House, circuit: Circuit) -> Bool {
  match listed {
    :asked => readiness.may_be_restored(home, circuit) and not switching.is_live(circuit)
    :already_on => readiness.may_be_restored(home, circuit) and switching.is_live(circuit)
    :kept_off => not readiness.may_be_restored(home, circuit)
  }
}

spec fn may_be_issued(home: House) -> Bool {
  home.flood_date is not none
    and not (home.crew.electrician.is_blank()
      or home.crew.license.is_blank()
      or home.crew.inspector.is_blank())
    and (every circuit in home.circuits {
      not switching.is_live(circuit) or cover.covers(home, circuit)
    })
    and (outdating.is_out_of_date(home)
      or (any circuit in home.circuits { belongs_under(:asked, home, circuit) }))
}
