// The endings that tell copies of a house apart: "(from a backup)", "(from a backup 2)" and so on.
import unicode
import ./house { Address }

// Returns the address if it's free, and otherwise gives it the first ending that is. `taken` has
// the name key of each address that's in use.
pub fn first_free(wanted: Address, taken: Set<Text>) -> Address {
  claim not taken.has(unicode.name_key(result))
  claim without_endings(result) == without_endings(wanted)

  var address = copy wanted, number = 0
  while taken.has(unicode.name_key(address)) {
    number += 1
    address = with_ending(without_endings(wanted), number)
  }

  address
}

// Whether two addresses are the same, apart from their endings, capitals and outer spaces.
pub fn are_same(left: Str, right: Str) -> Bool { plain_key(left) == plain_key(right) }

fn plain_key(address: Str) -> Text { unicode.name_key(without_endings(unicode.trim(address))) }

// An earlier version gave a copy of a copy a second ending.
pub fn without_endings(address: Str) -> Str {
  claim result == stripped(address)
  claim before_ending(result) is none

  var rest = address
  while before_ending(rest) is some(before) { rest = before }

  rest
}

spec fn stripped(address: Str) -> Str {
  decreases address.size

  before = before_ending(address) else return address
  stripped(before)
}

fn with_ending(address: Str, number: Int) -> Address {
  require number >= 1
  claim before_ending(result) == address

  if number == 1 { return "{address} (from a backup)" }
  ended = "{address} (from a backup {number})"
  prove ended.strip_suffix(" (from a backup)") is none
  prove ended.strip_suffix(")") is some(inside)
    and inside.cut_last(' ').0 == "{address} (from a backup"
    and inside.cut_last(' ').1 == "{number}"
  ended
}

fn before_ending(address: Str) -> Str? {
  claim result is not some(before) or before.size < address.size

  if address.strip_suffix(" (from a backup)") is some(before) { return before }
  (start, number) = (try address.strip_suffix(")")).cut_last(' ')
  if (try number).to_int() is none { return none }
  start.strip_suffix(" (from a backup")
}

expect are_same("2 Mill Road ", "2 mill road (from a backup 12) ")
expect are_same("2 Mill Road", "2 Mill Road (from a backup) (from a backup)")
expect not are_same("2 Mill Road", "2 Mill Road (flat 2)")
expect not are_same("2 Mill Road (from a backup)", "12 Mill Road (from a backup)")
