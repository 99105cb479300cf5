// Shows what follows from making each pass in its turn.

part of passes

proof fn one_more(graph: WaitGraph, policy: Policy, waiter: Id, earlier: [Pass], pass: Pass) {
  require are_in_turn(graph, policy, waiter, earlier),
    comes_next(graph, policy, waiter, earlier, pass)

  claim are_in_turn(graph, policy, waiter, earlier + [pass])
  claim every id: Id {
    if is_due(graph, policy, earlier + [pass], id) {
      id != pass.passer and is_due(graph, policy, earlier, id)
    }
  }
}

// Every passer could pass from the start, and none of them was ahead of another.
pub proof fn are_safe(graph: WaitGraph, policy: Policy, waiter: Id, passes: [Pass]) {
  require are_in_turn(graph, policy, waiter, passes)

  claim every pass in passes { may_pass(graph, policy, pass.passer) }
  claim every pass in passes {
    every other in passes {
      pass.passer == other.passer or not graph.waits(pass.passer, other.passer)
    }
  }
}

// Once nobody is due, the loops that are left are old ones, and none of their members may pass.
pub proof fn leave_only_aborts(
  before: WaitGraph,
  policy: Policy,
  waiter: Id,
  passes: [Pass],
  after: WaitGraph,
) {
  require all_loops_have(before, waiter), are_granted(before, passes, after)
  require every id: Id { not is_due(before, policy, passes, id) }

  claim all_loops_have(after, waiter)
  claim every chain: List<Id> {
    if is_loop(after, chain) { is_loop(before, chain) }
  }

  claim every chain: List<Id> {
    if is_loop(after, chain) { none_may_pass(after, policy, chain) }
  }

  prove every chain: List<Id> {
    if is_loop(after, chain) { still_stands(before, passes, chain) }
  } by {
    prove every id in chain { not has_passer(passes, id) }
  }

  prove every id: Id {
    if not has_passer(passes, id) and may_pass(after, policy, id) {
      may_still_pass(before, policy, passes, id)
    }
  }
}
