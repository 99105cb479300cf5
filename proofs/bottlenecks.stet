// Shows that a member of a chain is in every loop exactly when no detour passes it.

part of bottlenecks

// A path from the chain's first member to `id`, with none of the members that come after `place`.
spec fn is_detour(graph: WaitGraph, chain: [Id], place: Int, id: Id, path: SpecChain) -> Bool {
  0 <= place < chain.size
    and path.ids.size > 0
    and is_path(graph, path.ids)
    and path.ids[0] == chain[0]
    and path.ids[path.ids.size - 1] == id
    and every later in place + 1..chain.size { not path.ids.has(chain[later]) }
}

spec fn has_detour(graph: WaitGraph, chain: [Id], place: Int, id: Id) -> Bool {
  opaque
  any path: SpecChain { is_detour(graph, chain, place, id, path) }
}

proof fn detour_begins(graph: WaitGraph, chain: [Id], place: Int) {
  require is_loop(graph, chain), chain.all_distinct(id => id), 0 <= place < chain.size

  claim has_detour(graph, chain, place, chain[place])

  prove is_detour(graph, chain, place, chain[place], SpecChain { ids: chain[..place + 1] })
}

proof fn detour_goes_on(graph: WaitGraph, chain: [Id], place: Int, id: Id, blocker: Id) {
  require has_detour(graph, chain, place, id), graph.waits(id, blocker), not chain.has(blocker)

  claim has_detour(graph, chain, place, blocker)

  prove every path: SpecChain {
    if is_detour(graph, chain, place, id, path) { has_detour(graph, chain, place, blocker) }
  } by {
    prove is_detour(graph, chain, place, blocker, SpecChain { ids: path.ids + [blocker] })
  }
}

proof fn detour_rejoins(graph: WaitGraph, chain: [Id], place: Int, id: Id, rejoins: Int) {
  require is_loop(graph, chain),
    chain.all_distinct(each => each),
    place >= 0,
    0 < rejoins <= chain.size
  require has_detour(graph, chain, place, id)
  require graph.waits(id, chain[if rejoins == chain.size { 0 } else { rejoins }])

  claim every passed in place + 1..rejoins { not is_in_every_loop(graph, chain[0], chain[passed]) }

  prove every path: SpecChain {
    if is_detour(graph, chain, place, id, path) {
      every passed in place + 1..rejoins { not is_in_every_loop(graph, chain[0], chain[passed]) }
    }
  } by {
    is_in_this_loop(graph, chain[0], SpecChain { ids: path.ids + chain[rejoins..] })
  }
}

// If every wait that leaves `reached` is on `exit`, a loop can only get back to `waiter` that way.
proof fn only_way_out(graph: WaitGraph, waiter: Id, reached: Set<Id>, exit: Id) {
  require exit == waiter or reached.has(waiter)
  require every a: Id, b: Id {
    if reached.has(a) and graph.waits(a, b) { b != waiter and (reached.has(b) or b == exit) }
  }

  claim is_in_every_loop(graph, waiter, exit)

  prove every chain: SpecChain {
    if is_loop(graph, chain.ids) and chain.ids.has(waiter) { chain.ids.has(exit) }
  } by {
    if not chain.ids.has(exit) {
      search_reaches_all(graph, chain.ids, waiter, id => reached.has(id))
    }
  }
}
