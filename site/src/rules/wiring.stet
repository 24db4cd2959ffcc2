// What feeds what. A circuit's parts are listed as an outline is: each comes straight after the
// part that feeds it, or after that part's other branches, and is one level deeper. So there can't
// be a loop, or a part that's fed by nothing.
import ./house { Part }

// Whether power has to pass through one part to reach another. A part counts as supplying itself.
pub spec fn supplies(parts: [Part], from: Int, to: Int) -> Bool {
  0 <= from <= to < parts.size
    and (every between in from + 1..to + 1 { parts[between].depth > parts[from].depth })
}

// Returns the positions of a part and of all that feed it, going back toward the breaker.
pub fn supply_path(parts: [Part], to: Int) -> List<Int> {
  require 0 <= to < parts.size
  claim every from in result { supplies(parts, from, to) }
  claim every from in 0..parts.size {
    if supplies(parts, from, to) { result.has(from) }
  }

  var path: List<Int> = [to]
  var shallowest = to
  for from in reverse 0..to {
    invariant from <= shallowest <= to
    invariant every later in from..to + 1 { parts[later].depth >= parts[shallowest].depth }

    if parts[from].depth < parts[shallowest].depth {
      path.push(from)
      shallowest = from
    }
  }

  path
}

// Returns the position of the part that directly feeds this one, or none if the breaker does.
pub fn feeder(parts: [Part], at: Int) -> Int? {
  require 0 <= at < parts.size

  parts[..at].find_last_where(part => part.depth < parts[at].depth)
}

// Supplying a part is the same as being on the chain of feeders that the form shows for it.
pub proof fn supply_follows_feeders(parts: [Part], from: Int, to: Int) {
  require 0 <= from < parts.size and 0 <= to < parts.size
  claim supplies(parts, from, to)
    == (from == to or (feeder(parts, to) is some(above) and supplies(parts, from, above)))
}

// Returns the position just past a part and everything that it feeds.
pub fn branch_end(parts: [Part], at: Int) -> Int {
  var end = at + 1
  while end < parts.size and parts[end].depth > parts[at].depth { end += 1 }
  end
}

// Whether every one of `others` that has been worked on is among `parts`, with the same work.
pub spec fn has_work_of(parts: [Part], others: [Part]) -> Bool {
  every other in others {
    other.work.is_empty() or (any part in parts { part.id == other.id and part.work == other.work })
  }
}

pub spec fn has_all_of(parts: [Part], others: [Part]) -> Bool {
  every other in others {
    any part in parts { part.id == other.id }
  }
}

// Adds a part, and any that it feeds, as the last branch of `source`, or of the breaker.
pub fn attach(edit parts: List<Part>, branch: [Part], source: Int?) {
  claim has_work_of(parts, old parts) and has_work_of(parts, branch)
  claim has_all_of(parts, old parts) and has_all_of(parts, branch)

  (start, depth) = match source {
    some(at) => (branch_end(parts, at), parts[at].depth + 1)
    none => (parts.size, 0)
  }

  for offset, part in branch {
    parts.insert(start + offset, Part { ..part, depth: depth + (part.depth - branch[0].depth) })
  }
}

// Takes out a part and everything that it feeds, and returns them.
pub fn detach(edit parts: List<Part>, at: Int) -> List<Part> {
  end = branch_end(parts, at)
  branch = parts[at..end].list()
  parts.remove_range(at, end)
  branch
}

// Removes one part. Whatever it fed is then fed by its own feeder.
pub fn remove(edit parts: List<Part>, at: Int) {
  claim if (old parts)[at].work.is_empty() { has_work_of(parts, old parts) }

  for fed in at + 1..branch_end(parts, at) { parts[fed].depth -= 1 }
  _ = parts.remove(at)
}

// A part can be fed from anywhere but its own branch.
pub fn can_feed(parts: [Part], source: Int, at: Int) -> Bool {
  not at <= source < branch_end(parts, at)
}

// Moves a part to another feeder, along with everything that it feeds.
pub fn move(edit parts: List<Part>, at: Int, source: Int?) {
  require source is not some(from) or can_feed(parts, from, at)
  claim has_work_of(parts, old parts) and has_all_of(parts, old parts)

  branch = detach(edit parts, at)
  attach(edit parts, branch, source.map(from => if from < at { from } else { from - branch.size }))
}
