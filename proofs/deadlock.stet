// Shows that a wait of either kind leaves no loop.

part of deadlock

// Every loop goes through `waiter`, has somebody else in it, and has only `suspects` in it.
spec fn is_tangled_by(graph: WaitGraph, waiter: Id, suspects: Set<Id>) -> Bool {
  all_loops_have(graph, waiter)
    and covers_loops(graph, waiter, suspects)
    and every id: Id { not graph.waits(id, id) }
}

proof fn loops_are_new(before: WaitGraph, after: WaitGraph, waiter: Id) {
  require every chain: List<Id> { not is_loop(before, chain) }
  require every a: Id, b: Id {
    if after.waits(a, b) { a == waiter or before.waits(a, b) }
  }

  claim all_loops_have(after, waiter)
  claim every id: Id { id == waiter or not after.waits(id, id) } by {
    prove not is_loop(before, [id])
  }

  claim if every id: Id { before.waits(waiter, id) or not after.waits(waiter, id) } {
    every chain: List<Id> { not is_loop(after, chain) }
  }
}

// A loop that was left would go through the waiter, yet have no victim.
proof fn no_loop_is_left(before: WaitGraph, waiter: Id, aborts: [Abort], after: WaitGraph) {
  require all_loops_have(before, waiter), victims.break_all_loops(before, waiter, aborts)
  require every a: Id, b: Id {
    if after.waits(a, b) { before.waits(a, b) and not has_victim(aborts, a) }
  }

  claim every chain: List<Id> { not is_loop(after, chain) }
}

// With no suspects there's no loop, so naming nobody follows the rules.
proof fn needs_no_remedy(graph: WaitGraph, policy: Policy, waiter: Id, suspects: Set<Id>) {
  require is_tangled_by(graph, waiter, suspects), suspects.is_empty()

  claim every chain: List<Id> { not is_loop(graph, chain) }
  claim passes.are_right(graph, policy, waiter, [])
  claim victims.are_right(with_passes(graph, []), policy, waiter, [])

  prove every chain: List<Id> { not is_loop(with_passes(graph, []), chain) } by {
    prove not is_loop(graph, chain)
  }
}
