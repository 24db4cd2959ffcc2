// What feeds what. A circuit's parts are listed as an outline is: each comes straight after the
// part that feeds it, or after that part's other branches, and is one level deeper. So there can't
// be a loop, or a part that's fed by nothing.
import ./house { Part }

// Whether power has to pass through one part to reach another. A part counts as supplying itself.
pub spec fn supplies(parts: [Part], from: Int, to: Int) -> Bool {
  0 <= from <= to < parts.size
    and (every between in from + 1..to + 1 { parts[between].depth > parts[from].depth })
}

// Returns the positions of a part and of all that feed it, going back toward the breaker.
pub fn supply_path(parts: [Part], to: Int) -> List<Int> {
  require 0 <= to < parts.size
  claim every from in result { supplies(parts, from, to) }
  claim every from in 0..parts.size {
    if supplies(parts, from, to) { result.has(from) }
  }

  var path: List<Int> = [to]
  var shallowest = to
  for from in reverse 0..to {
    invariant from <= shallowest <= to
    invariant every later in from..to + 1 { parts[later].depth >= parts[shallowest].depth }

    if parts[from].depth < parts[shallowest].depth {
      path.push(from)
      shallowest = from
    }
  }

  path
}

// Returns the position of the part that directly feeds this one, or none if the breaker does.
pub fn feeder(parts: [Part], at: Int) -> Int? {
  require 0 <= at < parts.size

  parts[..at].find_last_where(part => part.depth < parts[at].depth)
}

// Supplying a part is the same as being on the chain of feeders that the form shows for it.
pub proof fn supply_follows_feeders(parts: [Part], from: Int, to: Int) {
  require 0 <= from < parts.size and 0 <= to < parts.size
  claim supplies(parts, from, to)
    == (from == to or (feeder(parts, to) is some(above) and supplies(parts, from, above)))
}

// Returns the position just past a part and everything that it feeds.
pub fn branch_end(parts: [Part], at: Int) -> Int {
  require 0 <= at < parts.size
  claim at < result <= parts.size
  claim every fed in at + 1..result { parts[fed].depth > parts[at].depth }
  claim result == parts.size or parts[result].depth <= parts[at].depth

  var end = at + 1
  while end < parts.size and parts[end].depth > parts[at].depth { end += 1 }
  end
}

// Whether every one of `others` that has been worked on is among `parts`, with the same work.
pub spec fn has_work_of(parts: [Part], others: [Part]) -> Bool {
  every other in others {
    other.work.is_empty() or (any part in parts { part.id == other.id and part.work == other.work })
  }
}

pub spec fn has_all_of(parts: [Part], others: [Part]) -> Bool {
  every other in others {
    any part in parts { part.id == other.id }
  }
}

// Whether `less` is `more` without the run of parts from `start` to `end`, and every other part is
// fed by the same one in both.
pub spec fn lacks_run(less: [Part], more: [Part], start: Int, end: Int) -> Bool {
  0 <= start <= end <= more.size
    and less == more[..start] + more[end..]
    and (every at in 0..less.size {
      in_more = feeder(more, past_run(at, start, end))
      match feeder(less, at) {
        some(from) => in_more is some(same) and same == past_run(from, start, end)
        none => in_more is none
      }
    })
}

spec fn past_run(at: Int, start: Int, end: Int) -> Int {
  if at < start { at } else { at + (end - start) }
}

// Whether two runs of parts feed each other in the same way, leaving aside what feeds the first.
pub spec fn are_fed_alike(
  left: [Part],
  left_at: Int,
  right: [Part],
  right_at: Int,
  size: Int,
) -> Bool {
  every offset in 1..size {
    feeder(left, left_at + offset) is some(on_left)
      and feeder(right, right_at + offset) is some(on_right)
      and on_left >= left_at
      and on_left - left_at == on_right - right_at
  }
}

// Whether the first of these parts feeds all the others.
pub spec fn is_branch(parts: [Part]) -> Bool {
  parts.size > 0 and (every at in 1..parts.size { parts[at].depth > parts[0].depth })
}

// A branch's parts feed each other in the same way wherever it is, and however deep.
pub proof fn same_shape_is_fed_alike(
  left: [Part],
  left_at: Int,
  right: [Part],
  right_at: Int,
  size: Int,
) {
  require has_same_shape(left, left_at, right, right_at, size)
  claim are_fed_alike(left, left_at, right, right_at, size)
}

pub spec fn has_same_shape(
  left: [Part],
  left_at: Int,
  right: [Part],
  right_at: Int,
  size: Int,
) -> Bool {
  0 <= left_at <= left.size - size
    and 0 <= right_at <= right.size - size
    and (every offset in 1..size {
      below = left[left_at + offset].depth - left[left_at].depth
      below > 0 and below == right[right_at + offset].depth - right[right_at].depth
    })
}

// Where a new branch of `source`, or of the breaker, goes.
pub spec fn place_under(parts: [Part], source: Int?) -> Int {
  if source is some(at) { branch_end(parts, at) } else { parts.size }
}

// Adds a part, and any that it feeds, as the last branch of `source`, or of the breaker.
pub fn attach(edit parts: List<Part>, branch: [Part], source: Int?) {
  claim has_work_of(parts, old parts) and has_work_of(parts, branch)
  claim has_all_of(parts, old parts) and has_all_of(parts, branch)

  spec first = place_under(old parts, source)
  claim parts.size == old parts.size + branch.size
  claim every offset, part in branch {
    parts[first + offset] == Part { ..part, depth: parts[first + offset].depth }
  }

  claim if is_branch(branch) { lacks_run(old parts, parts, first, first + branch.size) }
  claim if is_branch(branch) { feeder(parts, first) == source }
  claim if is_branch(branch) { has_same_shape(parts, first, branch, 0, branch.size) }

  (start, depth) = match source {
    some(at) => (branch_end(parts, at), parts[at].depth + 1)
    none => (parts.size, 0)
  }

  for offset, part in branch {
    parts.insert(start + offset, Part { ..part, depth: depth + (part.depth - branch[0].depth) })
  }

  prove branch.is_empty() or parts[start].depth == depth
}

// Takes out a part and everything that it feeds, and returns them.
pub fn detach(edit parts: List<Part>, at: Int) -> List<Part> {
  claim result == (old parts)[at..at + result.size] and is_branch(result)
  claim every other in 0..old parts.size {
    supplies(old parts, at, other) == (at <= other < at + result.size)
  }

  claim lacks_run(parts, old parts, at, at + result.size)

  end = branch_end(parts, at)
  branch = parts[at..end].list()
  parts.remove_range(at, end)
  branch
}

// Removes one part. Whatever it fed is then fed by its own feeder.
pub fn remove(edit parts: List<Part>, at: Int) {
  claim if (old parts)[at].work.is_empty() { has_work_of(parts, old parts) }
  claim has_all_of(old parts, parts)

  for fed in at + 1..branch_end(parts, at) { parts[fed].depth -= 1 }
  _ = parts.remove(at)
}

// A part can be fed from anywhere but its own branch.
pub fn can_feed(parts: [Part], source: Int, at: Int) -> Bool {
  not at <= source < branch_end(parts, at)
}

// Moves a part to another feeder, along with everything that it feeds.
pub fn move(edit parts: List<Part>, at: Int, source: Int?) {
  require source is not some(from) or can_feed(parts, from, at)
  claim has_work_of(parts, old parts) and has_all_of(parts, old parts)
  claim has_all_of(old parts, parts)

  branch = detach(edit parts, at)
  attach(edit parts, branch, source.map(from => if from < at { from } else { from - branch.size }))
}
