// Shows that a wait of either kind leaves no loop.

part of deadlock

proof fn loops_are_new(before: WaitGraph, after: WaitGraph, waiter: Id) {
  require every chain: List<Id> { not is_loop(before, chain) }
  require every a: Id, b: Id {
    if after.waits(a, b) { a == waiter or before.waits(a, b) }
  }

  claim all_loops_have(after, waiter)
}

// A loop that was left would go through the waiter, yet have no victim.
proof fn no_loop_is_left(before: WaitGraph, waiter: Id, aborts: [Abort], after: WaitGraph) {
  require all_loops_have(before, waiter), victims.break_all_loops(before, waiter, aborts)
  require every a: Id, b: Id {
    if after.waits(a, b) {
      before.waits(a, b) and every abort in aborts { abort.victim != a }
    }
  }

  claim every chain: List<Id> { not is_loop(after, chain) }
}
