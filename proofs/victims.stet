// Shows that the rules leave no choice of victims, however the loops are searched.

part of victims

spec fn lose_the_same(graph: WaitGraph, ours: [Abort], theirs: [Abort]) -> Bool {
  ours.size == theirs.size
    and work_of(graph, ours) == work_of(graph, theirs)
    and ordinary_work_of(graph, ours) == ordinary_work_of(graph, theirs)
    and are_all_background(graph, ours) == are_all_background(graph, theirs)
}

proof fn same_victims(
  graph: WaitGraph,
  policy: Policy,
  waiter: Id,
  ours: [Abort],
  theirs: [Abort],
) {
  require are_cheapest_of_each_loop(graph, policy, waiter, ours)
  require are_cheapest_of_each_loop(graph, policy, waiter, theirs)

  claim lose_the_same(graph, ours, theirs)

  prove every abort in ours { has_victim(theirs, abort.victim) } by {
    is_shared(graph, policy, waiter, ours, theirs, abort)
  }

  // The same holds the other way round, so each set contains the other.
  prove every abort in theirs { has_victim(ours, abort.victim) } by {
    is_shared(graph, policy, waiter, theirs, ours, abort)
  }

  subset_loses_no_more(graph, ours, theirs)
  subset_loses_no_more(graph, theirs, ours)
}

// They have to abort somebody in our chain. Anyone but our victim would outrank it, and so by
// induction be a victim of ours too, which would make this abort needless.
proof fn is_shared(
  graph: WaitGraph,
  policy: Policy,
  waiter: Id,
  ours: [Abort],
  theirs: [Abort],
  abort: Abort,
) {
  require are_cheapest_of_each_loop(graph, policy, waiter, ours), ours.has(abort)
  require are_cheapest_of_each_loop(graph, policy, waiter, theirs)
  decreases distance_from_top(policy, graph.report(abort.victim))

  claim has_victim(theirs, abort.victim)

  other = theirs.first_where(each => abort.chain.has(each.victim)) else return
  if other.victim != abort.victim { is_shared(graph, policy, waiter, theirs, ours, other) }
}

// Packs a transaction's rank into one number, which gets smaller as the rank rises.
spec fn distance_from_top(policy: Policy, report: Transaction?) -> Int {
  Transaction { id, job, work, retries, is_background } = report else return 0
  youth = job * (1 << 64) + id
  if retries >= policy.patience { return youth }
  ceiling = if is_background { 1 << 65 } else { 1 << 64 }
  cheapness = (ceiling - work) * (1 << 32) - retries
  cheapness * (1 << 128) + youth
}

proof fn subset_loses_no_more(graph: WaitGraph, part: [Abort], whole: [Abort]) {
  require part.all_distinct(abort => abort.victim)
  require every abort in part { has_victim(whole, abort.victim) }

  claim part.size <= whole.size and work_of(graph, part) <= work_of(graph, whole)
  claim ordinary_work_of(graph, part) <= ordinary_work_of(graph, whole)

  last = part.last() else return
  at = whole.find_where(abort => abort.victim == last.victim) else return
  subset_loses_no_more(graph, part[..part.size - 1], whole.without(at))
}

// `id` is a background one that isn't protected, and so goes before any other kind.
spec fn gives_way(graph: WaitGraph, policy: Policy, id: Id) -> Bool {
  graph.report(id) is some(report) and report.is_background and report.retries < policy.patience
}

// One that's in every loop is in each victim's chain. So if it's an unprotected background one,
// they all are.
proof fn usual_victims_go_first(graph: WaitGraph, policy: Policy, waiter: Id, usual: [Abort]) {
  require are_cheapest_of_each_loop(graph, policy, waiter, usual)

  claim every abort in usual {
    every id: Id {
      if is_in_every_loop(graph, waiter, id) { goes_first(graph, policy, abort.victim, id) }
    }
  }

  claim every id: Id {
    if is_in_every_loop(graph, waiter, id) and gives_way(graph, policy, id) {
      are_all_background(graph, usual)
    }
  }

  claim if are_all_background(graph, usual) { ordinary_work_of(graph, usual) == 0 }
}
