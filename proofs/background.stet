// Shows that two graphs that only differ in background work lose the same ordinary transactions.

part of victims

// The waits and the reports are the same, apart from how much work the background ones have done.
spec fn are_twins(graph: WaitGraph, twin: WaitGraph) -> Bool {
  every a: Id, b: Id { graph.waits(a, b) == twin.waits(a, b) } and every id: Id {
    if graph.report(id) is some(ours) and twin.report(id) is some(theirs) and ours.is_background {
      theirs == Transaction { ..ours, work: theirs.work }
    } else {
      graph.report(id) == twin.report(id)
    }
  }
}

// How much work a background transaction has done never decides whether an ordinary one is aborted.
pub proof fn background_work_is_ignored(
  graph: WaitGraph,
  twin: WaitGraph,
  policy: Policy,
  waiter: Id,
  suspects: Set<Id>,
  twin_suspects: Set<Id>,
) {
  require are_twins(graph, twin)
  require covers_loops(graph, waiter, suspects), covers_loops(twin, waiter, twin_suspects)

  claim if choose(graph, policy, waiter, suspects) returns ours
      and choose(twin, policy, waiter, twin_suspects) returns theirs {
    every id: Id {
      is_background(graph, id) or has_victim(ours, id) == has_victim(theirs, id)
    }
  }

  if choose(graph, policy, waiter, suspects) returns ours
      and choose(twin, policy, waiter, twin_suspects) returns theirs {
    twins_lose_the_same(graph, twin, policy, waiter, ours, theirs)
  }
}

proof fn twins_lose_the_same(
  graph: WaitGraph,
  twin: WaitGraph,
  policy: Policy,
  waiter: Id,
  ours: [Abort],
  theirs: [Abort],
) {
  require are_twins(graph, twin)
  require are_right(graph, policy, waiter, ours), are_right(twin, policy, waiter, theirs)

  claim every id: Id {
    is_background(graph, id) or has_victim(ours, id) == has_victim(theirs, id)
  }

  prove every abort in ours {
    if not is_background(graph, abort.victim) { has_victim(theirs, abort.victim) }
  } by {
    twin_aborts_it_too(graph, twin, policy, waiter, ours, theirs, abort)
  }

  // The same holds the other way round.
  prove every abort in theirs {
    if not is_background(twin, abort.victim) { has_victim(ours, abort.victim) }
  } by {
    twin_aborts_it_too(twin, graph, policy, waiter, theirs, ours, abort)
  }
}

proof fn twin_aborts_it_too(
  graph: WaitGraph,
  twin: WaitGraph,
  policy: Policy,
  waiter: Id,
  ours: [Abort],
  theirs: [Abort],
  abort: Abort,
) {
  require are_twins(graph, twin), ours.has(abort), not is_background(graph, abort.victim)
  require are_right(graph, policy, waiter, ours), are_right(twin, policy, waiter, theirs)

  claim has_victim(theirs, abort.victim)

  twins_have_the_same_loops(graph, twin, waiter)
  if any id: Id { is_worth_going_alone(graph, policy, waiter, id) } {
    // The twin's first to go in every loop is the same one, and is worth it there too.
    is_worth_it_in_twin(graph, twin, policy, waiter, abort.victim)
    prove goes_first(twin, policy, theirs[0].victim, abort.victim)
    prove goes_first(graph, policy, abort.victim, theirs[0].victim)
  } else {
    usual_victims_go_first(graph, policy, waiter, ours)

    // One that went alone there would be in this victim's chain, and so be ordinary too.
    prove every id: Id { not is_worth_going_alone(twin, policy, waiter, id) } by {
      // It would then be worth going alone here as well.
      if is_worth_going_alone(twin, policy, waiter, id) {
        is_worth_it_in_twin(twin, graph, policy, waiter, id)
      }
    }

    is_shared_with_twin(graph, twin, policy, waiter, ours, theirs, abort)
  }
}

proof fn twins_have_the_same_loops(graph: WaitGraph, twin: WaitGraph, waiter: Id) {
  require are_twins(graph, twin)

  claim are_twins(twin, graph)
  claim every id: Id {
    is_in_every_loop(graph, waiter, id) == is_in_every_loop(twin, waiter, id)
  }
}

// The usual victims there have the same ordinary ones among them, and are several too.
proof fn is_worth_it_in_twin(
  graph: WaitGraph,
  twin: WaitGraph,
  policy: Policy,
  waiter: Id,
  id: Id,
) {
  require are_twins(graph, twin), not is_background(graph, id)
  require is_worth_going_alone(graph, policy, waiter, id)
  require any usual: List<Abort> { are_cheapest_of_each_loop(twin, policy, waiter, usual) }

  claim is_worth_going_alone(twin, policy, waiter, id)

  prove every ours: List<Abort>, theirs: List<Abort> {
    if are_cheapest_of_each_loop(graph, policy, waiter, ours)
        and are_cheapest_of_each_loop(twin, policy, waiter, theirs)
        and ours.size > 1
        and not are_all_background(graph, ours) {
      theirs.size > 1
        and not are_all_background(twin, theirs)
        and ordinary_work_of(graph, ours) <= ordinary_work_of(twin, theirs)
    }
  } by {
    twin_loses_as_much(graph, twin, policy, waiter, ours, theirs)
  }
}

proof fn twin_loses_as_much(
  graph: WaitGraph,
  twin: WaitGraph,
  policy: Policy,
  waiter: Id,
  ours: [Abort],
  theirs: [Abort],
) {
  require are_twins(graph, twin), ours.size > 1, not are_all_background(graph, ours)
  require are_cheapest_of_each_loop(graph, policy, waiter, ours)
  require are_cheapest_of_each_loop(twin, policy, waiter, theirs)

  claim theirs.size > 1 and not are_all_background(twin, theirs)
  claim ordinary_work_of(graph, ours) <= ordinary_work_of(twin, theirs)

  prove every abort in ours {
    is_background(graph, abort.victim) or has_victim(theirs, abort.victim)
  } by {
    if not is_background(graph, abort.victim) {
      is_shared_with_twin(graph, twin, policy, waiter, ours, theirs, abort)
    }
  }

  ordinary_subset_loses_no_more(graph, twin, ours, theirs)

  // Another victim's chain doesn't have the ordinary one in it, and so needs a second abort there.
  at = ours.find_where(abort => not is_background(graph, abort.victim)) else return
  chain = ours[if at == 0 { 1 } else { 0 }].chain
  prove is_loop(twin, chain) and chain.has(waiter) and not chain.has(ours[at].victim)
}

// Like `is_shared`. It only looks at higher ranks, where background work doesn't count.
proof fn is_shared_with_twin(
  graph: WaitGraph,
  twin: WaitGraph,
  policy: Policy,
  waiter: Id,
  ours: [Abort],
  theirs: [Abort],
  abort: Abort,
) {
  require are_twins(graph, twin), ours.has(abort), not gives_way(graph, policy, abort.victim)
  require are_cheapest_of_each_loop(graph, policy, waiter, ours)
  require are_cheapest_of_each_loop(twin, policy, waiter, theirs)
  decreases distance_from_top(policy, graph.report(abort.victim))

  claim has_victim(theirs, abort.victim)

  prove is_loop(twin, abort.chain) and abort.chain.has(waiter)

  other = theirs.first_where(each => abort.chain.has(each.victim)) else return
  if other.victim != abort.victim {
    prove goes_first(graph, policy, abort.victim, other.victim)
    is_shared_with_twin(twin, graph, policy, waiter, theirs, ours, other)
  }
}

proof fn ordinary_subset_loses_no_more(
  graph: WaitGraph,
  twin: WaitGraph,
  part: [Abort],
  whole: [Abort],
) {
  require are_twins(graph, twin), part.all_distinct(abort => abort.victim)
  require every abort in part {
    is_background(graph, abort.victim) or has_victim(whole, abort.victim)
  }

  claim ordinary_work_of(graph, part) <= ordinary_work_of(twin, whole)

  last = part.last() else return
  rest = part[..part.size - 1]
  if is_background(graph, last.victim) {
    ordinary_subset_loses_no_more(graph, twin, rest, whole)
  } else {
    at = whole.find_where(abort => abort.victim == last.victim) else return
    ordinary_subset_loses_no_more(graph, twin, rest, whole.without(at))
  }
}
