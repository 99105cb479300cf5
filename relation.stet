// A set of pairs of ids, which can list the pairs that begin with a given id.

import ./policy { Id }

const nobody: Set<Id> = Set()

pub type Relation { sets: Map<Id, Set<Id>> = Map() }
  // An id's set is dropped with its last pair, so nothing is kept for an id that's in no pair.
  claim every _, set in @sets { not set.is_empty() }

pub fn Relation.new() -> Relation {
  claim every a: Id, b: Id { not result.has(a, b) }

  Relation {}
}

pub fn Relation.has(self, a: Id, b: Id) -> Bool { @sets.get(a) is some(set) and set.has(b) }

// The ids that have a set.
pub spec fn Relation.firsts(self) -> [Id] { @sets.keys() }

pub fn Relation.is_empty(self) -> Bool {
  claim result == every a: Id, b: Id { not @has(a, b) }

  prove if not @sets.is_empty() { @has(@sets.key_at(0), @sets.value_at(0).key_at(0)) }
  @sets.is_empty()
}

// Returns the ids that `a` is paired with.
pub fn Relation.get(self, a: Id) -> read Set<Id> {
  claim every b: Id { result.has(b) == @has(a, b) }

  @sets.get(a) else nobody
}

pub fn Relation.add(edit self, a: Id, b: Id) {
  claim every x: Id, y: Id { @has(x, y) == ((old self).has(x, y) or (x == a and y == b)) }

  @sets.get_or_insert(a, Set()).add(b)
}

pub fn Relation.remove(edit self, a: Id, b: Id) {
  claim every x: Id, y: Id {
    @has(x, y) == ((old self).has(x, y) and not (x == a and y == b))
  }

  edit set = @sets.get(a) else return
  set.swap_remove(b)
  if set.is_empty() { @sets.swap_remove(a) }
}

// Removes every pair that begins with `a`, and returns the ids that it was paired with.
pub fn Relation.remove_all(edit self, a: Id) -> Set<Id> {
  claim every x: Id, y: Id { @has(x, y) == ((old self).has(x, y) and x != a) }
  claim every b: Id { result.has(b) == (old self).has(a, b) }

  @sets.swap_remove(a) else Set()
}
