// Finds the ids that are in both of two sets, in their order in the first. Either set may be a
// crowd, so only the smaller is looked through. `Set.intersection` isn't proved not to panic.

import ./policy { Id }

// A search calls this rather than `in_both`, since a list for each step would slow a long loop
// down.
pub fn each_in_both(ids: Set<Id>, others: Set<Id>, visit: fn(Id)) {
  if ids.size <= others.size {
    for id in ids {
      if others.has(id) { visit(id) }
    }
  } else {
    for at in positions_in_order(ids, others) { visit(ids.key_at(at)) }
  }
}

pub fn in_both(ids: Set<Id>, others: Set<Id>) -> List<Id> {
  claim every id: Id { result.has(id) == (ids.has(id) and others.has(id)) }

  spec positions = positions_in_order(ids, others)
  var found = List<Id>()
  each_in_both(ids, others, id => {
    invariant if ids.size > others.size {
      found.size <= positions.size
        and every i in 0..found.size { found[i] == ids.key_at(positions[i]) }
    }

    found.push(id)
  })

  found
}

// Returns the position in `ids` of the first that's in both. `each_in_both` would go on past it, or
// sort all the rest, and a long queue would pay that for each of its members.
pub fn first_in_both(ids: Set<Id>, others: Set<Id>) -> Size? {
  claim if result is some(at) {
    at < ids.size and others.has(ids.key_at(at))
  } else {
    every id: Id { not (ids.has(id) and others.has(id)) }
  }

  if ids.size < others.size {
    for at in 0..ids.size {
      if others.has(ids.key_at(at)) { return at }
    }

    return none
  }

  var first = ids.size
  for id in others {
    if ids.position(id) is some(at) { first = min(first, at) }
  }

  if first < ids.size { first } else { none }
}

// Returns the positions in `ids` of those that are in both, by looking through `others`.
fn positions_in_order(ids: Set<Id>, others: Set<Id>) -> List<Int> {
  claim every at in result { 0 <= at < ids.size and others.has(ids.key_at(at)) }
  claim every id: Id {
    if ids.has(id) and others.has(id) {
      any at in result { ids.key_at(at) == id }
    }
  }

  others.filter_map(id => ids.position(id)).sorted()
}
