// What a deadlock is, for claims. None of this is compiled.

import ./policy { Id }
import ./waits { WaitGraph }

// Each in the chain waits on the next.
pub spec fn is_path(graph: WaitGraph, chain: [Id]) -> Bool {
  every i in 1..chain.size { graph.waits(chain[i - 1], chain[i]) }
}

// Each in the chain waits on the next, and the last waits on the first.
pub spec fn is_loop(graph: WaitGraph, chain: [Id]) -> Bool {
  chain.size > 0 and is_path(graph, chain) and graph.waits(chain[chain.size - 1], chain[0])
}

// As is the case after a wait, when there were no loops before it.
pub spec fn all_loops_have(graph: WaitGraph, waiter: Id) -> Bool {
  every chain: List<Id> {
    if is_loop(graph, chain) { chain.has(waiter) }
  }
}

// `ids` has everyone that's in a loop through `waiter`, and maybe others.
pub spec fn covers_loops(graph: WaitGraph, waiter: Id, ids: Set<Id>) -> Bool {
  every chain: List<Id> {
    if is_loop(graph, chain) and chain.has(waiter) {
      every id in chain { ids.has(id) }
    }
  }
}

// Lets a claim cover the chains that proofs build, which needn't fit in a List.
pub spec data SpecChain { ids: List<Id> }

// Aborting `id` would by itself break every loop through `waiter`.
pub spec fn is_in_every_loop(graph: WaitGraph, waiter: Id, id: Id) -> Bool {
  every chain: SpecChain {
    if is_loop(graph, chain.ids) and chain.ids.has(waiter) { chain.ids.has(id) }
  }
}

pub proof fn is_in_this_loop(graph: WaitGraph, waiter: Id, chain: SpecChain) {
  require is_loop(graph, chain.ids), chain.ids.has(waiter)

  claim every id: Id {
    if is_in_every_loop(graph, waiter, id) { chain.ids.has(id) }
  }
}

// A search that follows every wait between a loop's members gets from any of them to all of them.
pub proof fn search_reaches_all(
  graph: WaitGraph,
  chain: [Id],
  start: Id,
  is_reached: fn(Id) -> Bool,
) {
  require is_loop(graph, chain), chain.has(start), is_reached(start)
  require follows_waits(graph, chain, is_reached)

  claim every id in chain { is_reached(id) }

  at = chain.find(start) else return
  reached_along(graph, chain, is_reached, at, chain.size - 1)
}

// Whoever a reached member of the chain waits on within it has been reached too.
pub spec fn follows_waits(graph: WaitGraph, chain: [Id], is_reached: fn(Id) -> Bool) -> Bool {
  every a in chain {
    every b in chain {
      if is_reached(a) and graph.waits(a, b) { is_reached(b) }
    }
  }
}

proof fn reached_along(
  graph: WaitGraph,
  chain: [Id],
  is_reached: fn(Id) -> Bool,
  first: Int,
  last: Int,
) {
  require 0 <= first <= last < chain.size, is_path(graph, chain), is_reached(chain[first])
  require follows_waits(graph, chain, is_reached)

  claim is_reached(chain[last])

  if first < last { reached_along(graph, chain, is_reached, first, last - 1) }
}

// A path to `middle` and a path back from it make a loop, which names nobody twice if they don't.
pub proof fn joins_up(graph: WaitGraph, out: [Id], middle: Id, back: [Id]) {
  require is_path(graph, out), out.size == 0 or graph.waits(out[out.size - 1], middle)
  require is_path(graph, back), back.size == 0 or graph.waits(middle, back[0])
  require graph.waits(back.last() else middle, out.first() else middle)
  require out.all_distinct(id => id), back.all_distinct(id => id), not out.has(middle)
  require every id in back { id != middle and not out.has(id) }

  claim is_loop(graph, out + [middle] + back) and (out + [middle] + back).all_distinct(id => id)
}

// Each member of a loop is waited on by a member.
pub proof fn is_waited_on(graph: WaitGraph, chain: [Id], member: Id) {
  require is_loop(graph, chain), chain.has(member)

  claim any id in chain { graph.waits(id, member) }
}

// A search that only follows waits, and lists nobody twice, runs out of transactions to reach.
pub proof fn search_is_bounded(graph: WaitGraph, start: Id, reached: [Id]) {
  require reached.all_distinct(id => id)
  require every id in reached { id == start or graph.everyone().has(id) }

  claim reached.size <= graph.everyone().size + 1

  pigeonhole(reached, id => id, graph.everyone() + [start])
}
