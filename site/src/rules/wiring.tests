import ./house

type Slot = Int where 0 <= it <= 7
type Step = add(Slot?) | remove(Slot) | move(Slot, Slot?)

fn outlet(id: Int) -> Part {
  Part { id, name: "Outlet {id}", kind: :outlet, spot: house.Spot { room: 1, height: 30 } }
}

// The model maps each part's id to its feeder's, with 0 for the breaker.
fn path_in_model(feeders: Map<Int, Int>, id: Int) -> List<Int> {
  if id == 0 { [] } else { [id] + path_in_model(feeders, feeders[id]) }
}

test "the outline agrees with a plain map of feeders" (steps: List<Step>) {
  var parts = [outlet(1)].list(), feeders = Map.of([1], id => (id, 0))
  for number, step in steps {
    if parts.is_empty() { return }
    count = parts.size

    match step {
      :add(slot) => {
        source = slot.map(it => it % count)
        feeders[number + 2] = source.map(it => parts[it].id) else 0
        attach(edit parts, [outlet(number + 2)], source)
      }
      :remove(slot) => {
        id = parts[slot % count].id
        above = feeders.swap_remove(id) else panic("every part is in the model")
        for part in parts {
          if feeders.get(part.id) == id { feeders[part.id] = above }
        }

        remove(edit parts, slot % count)
      }
      :move(slot, source_slot) => {
        (at, source) = (slot % count, source_slot.map(it => it % count))
        source_id = source.map(it => parts[it].id) else 0
        makes_loop = path_in_model(feeders, source_id).has(parts[at].id)
        if source is some(from) { expect can_feed(parts, from, at) == not makes_loop }
        if makes_loop { continue }
        feeders[parts[at].id] = source_id
        move(edit parts, at, source)
      }
    }

    expect parts.size == feeders.size
    for at, part in parts {
      expect (feeder(parts, at).map(it => parts[it].id) else 0) == feeders[part.id]
      expect supply_path(parts, at).map(it => parts[it].id) == path_in_model(feeders, part.id)
      expect part.depth == supply_path(parts, at).size - 1
    }
  }
}
