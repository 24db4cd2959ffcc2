// The few figures that sum a house up.
import ./flood
import ./house { Height, House }
import ./readiness
import ./repairs

// The panel counts as a part. `open` is how many of the affected ones still need something done.
pub data Tally { deepest: Height?, affected: Int, open: Int }

pub fn of(home: House) -> Tally {
  var standings = home.circuits.flat_map(circuit => {
    flood.affected(home, circuit).map(at => repairs.standing(home, circuit, at))
  })

  if flood.is_panel_submerged(home) { standings.push(readiness.panel_standing(home)) }

  Tally {
    deepest: home.rooms.filter_map(room => room.water).max(),
    affected: standings.size,
    open: standings.count(standing => not standing.is_settled),
  }
}
