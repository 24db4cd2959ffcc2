// Moving a part to another circuit, with all that it feeds.
import ./house { House, MovedRepair, Name, Part, Refusal, Spot }
import ./logbook
import ./survey { PartFields }
import ./timing { Day }
import ./wiring

// `from` and `to` are circuits' ids.
pub data Move { part_id: Int, from: Int, to: Int } where @from != @to

// Moves a part on the form, and corrects it. Its feeder is one of the new circuit's parts. Returns
// the name that it has there.
pub fn move_part(edit home: House, move: Move, fields: PartFields) -> Name {
  room = copy (home.room(fields.room) else fail Refusal.gone)
  from = home.circuits.find_where(it => it.id == move.from) else fail Refusal.gone
  to = home.circuits.find_where(it => it.id == move.to) else fail Refusal.gone
  at = home.circuits[from].position_of(move.part_id) else fail Refusal.gone
  source = survey.feeder_position(home.circuits[to], fields)

  var branch = wiring.detach(edit home.circuits[from].parts, at)
  home.circuits[from].moved_repairs += repairs_to(branch)
  branch[0].name = survey.wanted_name(room, fields)
  branch[0].kind = fields.kind
  branch[0].spot = Spot { room: room.id, height: fields.height }
  tell_apart(edit branch, home.circuits[to].parts)
  wiring.attach(edit home.circuits[to].parts, branch, source)
  branch[0].name
}

// Moves a part whose wiring has just been changed. The rewiring is recorded before the part leaves,
// which makes it a repair to both circuits.
pub fn rewire_part(
  edit home: House,
  move: Move,
  fields: PartFields,
  clock: Moment,
  flood: Day? = none,
) -> Name {
  proved require flood?.date == home.flood_date

  var changed = copy home
  logbook.record_work(edit changed, move.from, move.part_id, :rewired, clock, flood: flood)
  name = move_part(edit changed, move, fields)
  home = changed
  name
}

fn repairs_to(branch: [Part]) -> List<MovedRepair> {
  var found = List<MovedRepair>()
  for part in branch {
    for work in part.work {
      if work.action.is_repair {
        found.push(MovedRepair { part_name: part.name, at: work.at })
      }
    }
  }

  found
}

// Gives a branch ids and names that the others don't have. The first part's name may have just been
// typed, so it gives way to those that it feeds too.
fn tell_apart(edit branch: List<Part>, others: [Part]) {
  first_id = survey.unused_id(others.map(part => part.id))
  var taken = (others + branch[1..]).map(part => part.name)
  for offset, edit part in branch {
    part.id = first_id + offset
    if offset == 0 or others.any(other => other.name == part.name) {
      part.name = survey.free_name(part.name, taken)
      taken.push(part.name)
    }
  }
}
