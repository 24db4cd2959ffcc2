// The few figures that sum a house up.
import ./affected_list
import ./house { Height, House }

// The panel counts as a part. `open` is how many of the affected ones still need something done.
pub data Tally { deepest: Height?, affected: Int, open: Int }

pub fn of(home: House) -> Tally {
  standings = affected_list.of(home).map(item => affected_list.standing(home, item))
  Tally {
    deepest: home.rooms.filter_map(room => room.water).max(),
    affected: standings.size,
    open: standings.count(standing => not standing.is_settled),
  }
}
