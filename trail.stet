// A breadth-first search that can be resumed, along the waits or against them, and that keeps the
// way to each one that it reaches. directions.stet compares it with the other two.

import ./directions { Direction, is_step, misses_nobody, steps }
import ./loops { is_loop, search_is_bounded }
import ./overlap { each_in_both, first_in_both }
import ./policy { Id }
import ./waits { WaitGraph }

pub type Trail {
  pub readonly direction: Direction,

  // In the order that they were reached.
  reached: Set<Id> = Set(),

  // For each of those, the position of an earlier one that leads to it, apart from the first, where
  // the search began.
  parents: List<Size> = [],
}
  claim @parents.size == @reached.size

pub fn Trail.new(direction: Direction) -> Trail { Trail { direction } }

pub spec fn Trail.has(self, id: Id) -> Bool { @reached.has(id) }

pub spec fn Trail.start(self) -> Id? {
  if @reached.size > 0 { @reached.key_at(0) } else { none }
}

// Every step of the trail is a real wait, from an earlier position.
pub spec fn Trail.is_real(self, graph: WaitGraph) -> Bool {
  every i in 1..@reached.size {
    @parents[i] < i and is_step(graph, @direction, @reached.key_at(@parents[i]), @reached.key_at(i))
  }
}

// The search has gone everywhere that it can by way of `allowed`.
pub spec fn Trail.covers(self, graph: WaitGraph, allowed: Set<Id>) -> Bool {
  every a: Id, b: Id {
    if @has(a) and is_step(graph, @direction, a, b) and allowed.has(b) { @has(b) }
  }
}

// The trail is `earlier`, then `gate`, and then some of `allowed` that were reached through
// `gate`.
spec fn Trail.grew_through(self, earlier: Trail, gate: Id, allowed: Set<Id>) -> Bool {
  at = earlier.reached.size
  at < @reached.size
    and @reached.key_at(at) == gate
    and every i in 0..at { @reached.key_at(i) == earlier.reached.key_at(i) }
    and every i in at + 1..@reached.size { @parents[i] >= at and allowed.has(@reached.key_at(i)) }
}

// Adds `id` as a step from the position `parent`, and then all that it leads to within `allowed`.
pub fn Trail.grow(edit self, graph: WaitGraph, allowed: Set<Id>, id: Id, parent: Size) {
  proved require @is_real(graph) and @covers(graph, allowed) and not @has(id)
  proved require @start() is none
    or (parent < @reached.size and is_step(graph, @direction, @reached.key_at(parent), id))

  claim @direction == old @direction and @is_real(graph) and @covers(graph, allowed)
  claim @grew_through(old self, id, allowed)
  claim every other: Id {
    if (old self).has(other) or other == id {
      @has(other)
    } else {
      allowed.has(other) or not @has(other)
    }
  }

  var at = @reached.size
  @reached.add(id)
  @parents.push(parent)
  while at < @reached.size {
    decreases graph.everyone().size + 1 - at
    invariant (old @reached).size <= at <= @reached.size and @direction == old @direction
    invariant @is_real(graph) and @grew_through(old self, id, allowed)
    invariant every other: Id {
      if (old self).has(other) or other == id {
        @has(other)
      } else {
        allowed.has(other) or not @has(other)
      }
    }

    invariant every i in 0..at {
      every b: Id {
        if is_step(graph, @direction, @reached.key_at(i), b) and allowed.has(b) { @has(b) }
      }
    }

    proof search_is_bounded(graph, @reached.key_at(0), @reached.keys())
    @extend(at, steps(graph, @direction, @reached.key_at(at)), allowed)
    at += 1
  }
}

// If a trail's gate has no step onto the opposite trail, nor has anything that it led to, since
// that trail would have followed the same steps back.
pub proof fn stays_apart(
  graph: WaitGraph,
  allowed: Set<Id>,
  earlier: Trail,
  grown: Trail,
  gate: Id,
  opposite: Trail,
  id: Id,
) {
  require grown.is_real(graph), grown.grew_through(earlier, gate, allowed)
  require opposite.direction != grown.direction, opposite.covers(graph, allowed)
  require opposite.is_apart_from(graph, gate), grown.has(id), not earlier.has(id)
  decreases grown.reached.position(id) else 0

  claim opposite.is_apart_from(graph, id)

  if id != gate and grown.reached.position(id) is some(at) {
    parent = grown.reached.key_at(grown.parents[at])
    stays_apart(graph, allowed, earlier, grown, gate, opposite, parent)
  }
}

// No step leads from the trail to `id`.
pub spec fn Trail.is_apart_from(self, graph: WaitGraph, id: Id) -> Bool {
  every from: Id { not (@has(from) and is_step(graph, @direction, from, id)) }
}

// Returns a position on the trail that leads to `id`. It's the earliest, so that a chain doesn't
// wind through a whole queue when one wait would get past it.
pub fn Trail.find_link(self, graph: WaitGraph, id: Id) -> Size? {
  claim if result is some(at) {
    at < @reached.size and is_step(graph, @direction, @reached.key_at(at), id)
  } else {
    @is_apart_from(graph, id)
  }

  first_in_both(@reached, steps(graph, @direction.opposite(), id))
}

// Adds those of `ids` that are allowed and new, as steps from the position `parent`.
fn Trail.extend(edit self, parent: Size, ids: Set<Id>, allowed: Set<Id>) {
  spec before = (old @reached).size
  claim before <= @reached.size
  claim every i in 0..before {
    @reached.key_at(i) == (old @reached).key_at(i) and @parents[i] == (old @parents)[i]
  }

  claim every i in before..@reached.size { ids.has(@reached.key_at(i)) and @parents[i] == parent }

  claim every id: Id {
    @has(id) == ((old self).has(id) or (ids.has(id) and allowed.has(id)))
  }

  each_in_both(ids, allowed, id => {
    if @reached.add(id) { @parents.push(parent) }
  })
}

// Returns the steps from the start of the trail to a position on it.
pub fn Trail.path_to(self, end: Size) -> List<Id> {
  proved require end < @reached.size
  proved require every i in 1..@reached.size { @parents[i] < i }

  claim result.size > 0
    and result[0] == @reached.key_at(0)
    and result[result.size - 1] == @reached.key_at(end)
  claim every id in result { @has(id) }
  claim result.all_distinct(id => id)
  claim every i in 1..result.size {
    @reached.position(result[i]) is some(at)
      and at > 0
      and result[i - 1] == @reached.key_at(@parents[at])
  }

  var path: List<Id> = [@reached.key_at(end)], at = end
  while at > 0 {
    invariant path[0] == @reached.key_at(end) and path[path.size - 1] == @reached.key_at(at)
    invariant path.all_distinct(id => id)
    invariant every id in path { @reached.position(id) is some(p) and p >= at }
    invariant every i in 1..path.size {
      @reached.position(path[i - 1]) is some(p)
        and p > 0
        and path[i] == @reached.key_at(@parents[p])
    }

    at = @parents[at]
    path.push(@reached.key_at(at))
  }

  path.reversed()
}

// Returns `waiter` and those that lead to it within `allowed`, with the nearest first.
pub fn leading_to(graph: WaitGraph, waiter: Id, allowed: Set<Id>) -> Set<Id> {
  claim every chain: List<Id> {
    if is_loop(graph, chain) and chain.has(waiter) and (every id in chain { allowed.has(id) }) {
      every id in chain { result.has(id) }
    }
  }

  var trail = Trail(:backward)
  trail.grow(graph, allowed, waiter, 0)
  prove every chain: List<Id> {
    if is_loop(graph, chain) and chain.has(waiter) and (every id in chain { allowed.has(id) }) {
      every id in chain { trail.has(id) }
    }
  } by {
    misses_nobody(graph, :backward, chain, waiter, id => trail.has(id))
  }

  trail.reached
}
