// Shows that a loop's members are never dropped, and that a route can't go round in circles.

part of routes

proof fn steps_within(graph: WaitGraph, direction: Direction, chain: [Id], member: Id) {
  require is_loop(graph, chain), chain.has(member)

  claim any id in chain { is_step(graph, direction, member, id) }
}

// Between two visits to the same transaction there would be a loop without the waiter.
pub proof fn never_repeats(graph: WaitGraph, direction: Direction, waiter: Id, ids: [Id]) {
  require all_loops_have(graph, waiter), is_walk(graph, direction, ids), not ids.has(waiter)
  require ids.size <= 1 << 48

  claim ids.all_distinct(id => id)

  prove every i in 0..ids.size {
    every j in 0..i { ids[i] != ids[j] }
  } by {
    prove not is_loop(graph, ids[j..i])
    prove not is_loop(graph, ids[j..i].reversed())
  }
}
