// A breadth-first search that can be resumed, and rewound to an earlier point.

import ./loops { is_loop, is_path, search_is_bounded }
import ./policy { Id }
import ./waits { WaitGraph }

// The transactions that have been reached, in order. Each has the position of an earlier one that
// waits on it, apart from the first, where the search began.
pub type Trail { parents: Map<Id, Size> = Map() }

pub fn Trail.new() -> Trail {
  claim every id: Id { not result.has(id) }

  Trail {}
}

pub spec fn Trail.has(self, id: Id) -> Bool { @parents.has(id) }

// Every step of the trail is a real wait, and leads back to `waiter`.
pub spec fn Trail.starts_from(self, graph: WaitGraph, waiter: Id) -> Bool {
  (@parents.size == 0 or @parents.key_at(0) == waiter) and every i in 1..@parents.size {
    @parents.value_at(i) < i
      and graph.waits(@parents.key_at(@parents.value_at(i)), @parents.key_at(i))
  }
}

// The search has gone everywhere that the spared lead from `waiter`, and hasn't come back to it.
pub spec fn Trail.covers(self, graph: WaitGraph, waiter: Id, is_spared: fn(Id) -> Bool) -> Bool {
  @has(waiter) == is_spared(waiter)
    and every a: Id {
      if @has(a) { is_spared(a) and not graph.waits(a, waiter) }
    }
    and every a: Id, b: Id {
      if @has(a) and graph.waits(a, b) and is_spared(b) { @has(b) }
    }
}

// All that comes after this position was reached through it.
spec fn Trail.is_gate(self, at: Int) -> Bool {
  at >= 0 and every i in at + 1..@parents.size { @parents.value_at(i) >= at }
}

// Looks for a loop back to `waiter` that `candidate` would complete if it joined the `spared`.
// If there's none, the trail grows to include what `candidate` leads to, so that part is never
// searched again.
pub fn Trail.admit(
  edit self,
  graph: WaitGraph,
  waiter: Id,
  spared: Set<Id>,
  candidate: Id,
) -> List<Id>? {
  proved require not spared.has(candidate)
  proved require @starts_from(graph, waiter) and @covers(graph, waiter, id => spared.has(id))

  claim @starts_from(graph, waiter)
  claim if result is none {
    @covers(graph, waiter, id => spared.has(id) or id == candidate)
  }

  claim if result is some(chain) {
    @covers(graph, waiter, id => spared.has(id))
      and is_loop(graph, chain)
      and chain[0] == waiter
      and chain.all_distinct(id => id)
      and chain.has(candidate)
      and every id in chain { id == candidate or spared.has(id) }
  }

  start = @parents.size
  @parents[candidate] = if candidate == waiter { 0 } else { try @find_waiter_on(graph, candidate) }

  var at = start
  while at < @parents.size {
    decreases graph.all_holders().size + 1 - at
    invariant start <= at <= @parents.size and start < @parents.size
    invariant @starts_from(graph, waiter)
    invariant @parents.entry_list()[..start] == (old @parents).entry_list()
    invariant @parents.key_at(start) == candidate
    invariant @is_gate(start)
    invariant every id: Id {
      if @has(id) { spared.has(id) or id == candidate }
    }

    invariant every i in 0..at { not graph.waits(@parents.key_at(i), waiter) }
    invariant every i in 0..at {
      every b: Id {
        if graph.waits(@parents.key_at(i), b) and spared.has(b) { @has(b) }
      }
    }

    proof search_is_bounded(graph, waiter, @parents.keys())
    holders = graph.holders_of(@parents.key_at(at))
    if holders.has(waiter) {
      chain = @path_to(at)
      @rewind(start)
      return chain
    }

    @extend(at, holders, spared)
    at += 1
  }

  none
}

// Returns the position of a transaction on the trail that waits on `holder`.
fn Trail.find_waiter_on(self, graph: WaitGraph, holder: Id) -> Size? {
  claim if result is some(at) {
    at < @parents.size and graph.waits(@parents.key_at(at), holder)
  }

  claim if result is none {
    every id: Id { not (@has(id) and graph.waits(id, holder)) }
  }

  for waiter in graph.waiters_on(holder) {
    if @parents.position(waiter) is some(at) { return at }
  }

  none
}

// Adds those of `holders` that are spared and new, as steps from the position `parent`.
fn Trail.extend(edit self, parent: Size, holders: Set<Id>, spared: Set<Id>) {
  spec before = (old @parents).size
  claim before <= @parents.size
  claim every i in 0..before {
    @parents.key_at(i) == (old @parents).key_at(i)
      and @parents.value_at(i) == (old @parents).value_at(i)
  }

  claim every i in before..@parents.size {
    holders.has(@parents.key_at(i)) and @parents.value_at(i) == parent
  }

  claim every id: Id {
    @has(id) == ((old self).has(id) or (holders.has(id) and spared.has(id)))
  }

  for holder in holders {
    if spared.has(holder) and not @parents.has(holder) { @parents[holder] = parent }
  }
}

// Returns the chain of waits from the start of the trail to a position on it.
fn Trail.path_to(self, end: Size) -> List<Id> {
  proved require end < @parents.size
  proved require every i in 1..@parents.size { @parents.value_at(i) < i }

  claim result.size > 0
    and result[0] == @parents.key_at(0)
    and result[result.size - 1] == @parents.key_at(end)
  claim every id in result { @has(id) }
  claim result.all_distinct(id => id)
  claim every gate in 0..=end {
    if @is_gate(gate) { result.has(@parents.key_at(gate)) }
  }

  claim every i in 1..result.size {
    @parents.position(result[i]) is some(at)
      and at > 0
      and result[i - 1] == @parents.key_at(@parents.value_at(at))
  }

  var path: List<Id> = [@parents.key_at(end)], at = end
  while at > 0 {
    invariant path[0] == @parents.key_at(end) and path[path.size - 1] == @parents.key_at(at)
    invariant path.all_distinct(id => id)
    invariant every id in path { @parents.position(id) is some(p) and p >= at }
    invariant every gate in at..=end {
      if @is_gate(gate) { path.has(@parents.key_at(gate)) }
    }

    invariant every i in 1..path.size {
      @parents.position(path[i - 1]) is some(p)
        and p > 0
        and path[i] == @parents.key_at(@parents.value_at(p))
    }

    at = @parents.value_at(at)
    path.push(@parents.key_at(at))
  }

  path.reversed()
}

fn Trail.rewind(edit self, size: Size) {
  proved require size <= @parents.size
  claim @parents.entry_list() == (old @parents).entry_list()[..size]

  while @parents.size > size { @parents.swap_remove(@parents.key_at(@parents.size - 1)) }
}
