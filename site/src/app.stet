// Floodline, an electrician's form for getting a flooded house reconnected.
import site
import widgets/dialog
import ./circuits_screen
import ./flood_screen
import ./house_list
import ./houses
import ./job_screen
import ./labels_screen
import ./request_screen
import ./rules/any_change
import ./rules/history
import ./rules/issuing
import ./rules/survey
import ./rules/wiring

// On any screen, an entry is struck out, or a part, circuit or house is removed, only after a yes.
claim before history.strike_out { dialog.confirm returned true }
claim before wiring.remove { dialog.confirm returned true }
claim before survey.remove_circuit { dialog.confirm returned true }
claim before houses.remove { dialog.confirm returned true }

// Issuing a request can't be undone, so that needs a yes too.
claim before issuing.issue { dialog.confirm returned true }

// No screen alters an issued request, switches on what isn't covered, or removes a live circuit.
claim before houses.store_change(_, was, now) { any_change.keeps_requests(was, now) }
claim before houses.store_change(_, was, now) { any_change.switches_on_only_covered(was, now) }
claim before houses.store_change(_, was, now) { any_change.keeps_live_circuits(was, now) }

// A form knows what it's for by id, and its tab may sleep through any number of changes. So an id
// is retired when its room, circuit or part goes, even by Undo, and is never given to another.
claim before houses.write(_, was, now) { any_change.retires_lost_ids(was, now) }
claim before houses.store_change(_, was, now) { any_change.reuses_no_id(was, now) }

// A flooded street may have no signal, so the page opens without one after its first visit.
const config = site.Config { offline: site.Offline {} }

view NotFound() at else {
  <title>"Not found"</title>
  <main class="flow narrow">
    <h1>"There's nothing at this address"</h1>
    <p><a href="/">"See all houses"</a></p>
  </main>
}
