// A request in the words that are printed. One that's issued is kept in this form, so that no later
// change to the house, the rules or the device's zone can change what it says.
import fields
import ./house { House, Test }
import ./repairs { Standing }
import ./request { Scope }

pub data Sheet {
  scope: Scope,
  title: Text,
  issued_at: Text,
  summary: Text,
  notes: List<Text>,
  particulars: List<Fact>,
  to_restore: List<ReadyCircuit>,
  already_on: List<ReadyCircuit>,
  off: List<OffCircuit>,
  affected: List<AffectedPart>,
}

pub data Fact { label: Text, text: Text, is_long: Bool = false }

// The particulars that have to stay true. Issued requests are read back by these labels, so a label
// can't be changed.
pub table Particular | label: Str    | noun: Str {
  address            | "Address"     | "address"
  meter              | "Meter"       | "meter number"
  electrician        | "Electrician" | "electrician"
  license            | "License"     | "license number"
  inspector          | "Inspector"   | "inspector"
}

pub fn Particular.of(self, home: House) -> Str {
  match self {
    :address => home.address
    :meter => home.meter
    :electrician => home.crew.electrician
    :license => home.crew.license
    :inspector => home.crew.inspector
  }
}

pub fn Sheet.says(self, particular: Particular) -> Str {
  fact = @particulars.first_where(it => it.label == particular.label) else return ""
  fact.text
}

// The evidence that a circuit is ready: its latest repair, and the readings since.
pub data ReadyCircuit { circuit: Text, repaired: Text, left_out: Text, readings: List<Measured> }
pub data Measured { test: Test, value: Text, time: Text }

pub data OffCircuit { circuit: Text, reasons: List<Text> }

// The panel's row has no circuit.
pub data AffectedPart {
  id: Text,
  name: Text,
  circuit_id: Int?,
  breaker: Int?,
  place: Text,
  cause: Text,
  standing: Standing,
}

pub ReadyCircuit is fields.Fields
pub AffectedPart is fields.Fields
