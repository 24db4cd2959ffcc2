// What's kept of a request once it has been issued.
import ./house { Breaker, MovedRepair, Name, Work }
import ./sheet { Sheet }

// The sheet is what it says, and the lines are what its cover is judged by.
pub data Issued { number: Int, at: Moment, lines: List<Line>, sheet: Sheet }

// One circuit, as it was then.
pub data Line {
  circuit_id: Int,
  breaker: Breaker,
  name: Name,
  listing: Listing,
  repairs: List<Repair>,
}

// A request keeps a circuit off for any reason that it isn't ready, and not only if it's held back.
pub type Listing = asked | already_on | kept_off

pub type Repair = work(part_id: Int, work: Work) | new_panel(Moment) | moved(MovedRepair)

pub fn Issued.line_for(self, circuit_id: Int) -> read Line? {
  @lines.first_where(line => line.circuit_id == circuit_id)
}
