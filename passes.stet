// Chooses who passes in a queue when a wait closes one or more loops.

part proofs/passes

import ./loops { all_loops_have, covers_loops, is_loop }
import ./overlap { in_both }
import ./policy { Id, Policy, Transaction }
import ./routes { Routes, never_repeats }
import ./trail { leading_to }
import ./waits { WaitGraph }

// A transaction to grant its lock out of turn, and the deadlock that this breaks.
pub data Pass {
  passer: Id,

  // Each waits on the next, and the last waits on the first, which is the one that closed the loop.
  chain: List<Id>,
}

pub spec fn has_passer(passes: [Pass], id: Id) -> Bool {
  any pass in passes { pass.passer == id }
}

// `id` is ahead of one of the passers.
pub spec fn is_passed(graph: WaitGraph, passes: [Pass], id: Id) -> Bool {
  any pass in passes { graph.is_behind(pass.passer, id) }
}

// `id` has no holder, and nobody ahead of it has used up their patience.
spec fn may_pass(graph: WaitGraph, policy: Policy, id: Id) -> Bool {
  every other: Id {
    if graph.waits(id, other) {
      graph.is_behind(id, other) and graph.times_passed(other) < policy.patience
    }
  }
}

pub spec fn none_may_pass(graph: WaitGraph, policy: Policy, chain: [Id]) -> Bool {
  every id in chain { not may_pass(graph, policy, id) }
}

// Like `may_pass` after some passes, each of which has become a holder for those behind and ahead
// of it.
spec fn may_still_pass(graph: WaitGraph, policy: Policy, earlier: [Pass], id: Id) -> Bool {
  may_pass(graph, policy, id) and every pass in earlier {
    not graph.waits(id, pass.passer) and not graph.is_behind(pass.passer, id)
  }
}

spec fn still_stands(graph: WaitGraph, earlier: [Pass], chain: [Id]) -> Bool {
  is_loop(graph, chain) and every pass in earlier { not chain.has(pass.passer) }
}

// After some passes, `id` is in a loop and may pass.
spec fn is_due(graph: WaitGraph, policy: Policy, earlier: [Pass], id: Id) -> Bool {
  may_still_pass(graph, policy, earlier, id)
    and any chain: List<Id> { still_stands(graph, earlier, chain) and chain.has(id) }
}

// The passer may pass, and has the lowest job and then id of all that are due. Its chain is a loop
// through it that begins with `waiter` and names nobody twice.
spec fn comes_next(
  graph: WaitGraph,
  policy: Policy,
  waiter: Id,
  earlier: [Pass],
  pass: Pass,
) -> Bool {
  may_still_pass(graph, policy, earlier, pass.passer)
    and still_stands(graph, earlier, pass.chain)
    and pass.chain[0] == waiter
    and pass.chain.has(pass.passer)
    and pass.chain.all_distinct(id => id)
    and every id: Id {
      if is_due(graph, policy, earlier, id) {
        graph.report(pass.passer) is some(first)
          and graph.report(id) is some(other)
          and (first.job, first.id) <= (other.job, other.id)
      }
    }
}

spec fn are_in_turn(graph: WaitGraph, policy: Policy, waiter: Id, passes: [Pass]) -> Bool {
  every i in 0..passes.size { comes_next(graph, policy, waiter, passes[..i], passes[i]) }
}

// Each pass is made in its turn, until nobody is due.
pub spec fn are_right(graph: WaitGraph, policy: Policy, waiter: Id, passes: [Pass]) -> Bool {
  are_in_turn(graph, policy, waiter, passes)
    and every id: Id { not is_due(graph, policy, passes, id) }
}

// No lock is given out that's held against the passer, or that a rival was just given.
pub spec fn take_no_held_lock(graph: WaitGraph, passes: [Pass]) -> Bool {
  every pass in passes {
    every id: Id {
      if graph.waits(pass.passer, id) {
        graph.is_behind(pass.passer, id)
          and graph.report(id) is not none
          and not has_passer(passes, id)
      }
    }
  }
}

// Returns the passes for the loops through `waiter`, in order. `suspects` has everyone in those
// loops, with the nearest first.
//
// A pass only adds waits on its passer, which no longer waits. So it never puts anyone in a loop or
// lets anyone pass, and each candidate only has to be looked at once.
pub fn choose(graph: WaitGraph, policy: Policy, waiter: Id, suspects: Set<Id>) -> List<Pass> {
  proved require all_loops_have(graph, waiter) and covers_loops(graph, waiter, suspects)

  claim are_right(graph, policy, waiter, result)

  prove every id: Id {
    if is_due(graph, policy, [], id) { suspects.has(id) and is_behind_first_blocker(graph, id) }
  }

  if not suspects.any(id => is_behind_first_blocker(graph, id)) { return [] }

  // The other suspects are only bystanders, so nothing more is spent on them.
  members = leading_to(graph, waiter, suspects)
  candidates = oldest_first(graph, policy, members)
  prove every chain: List<Id> {
    if is_loop(graph, chain) {
      every id in chain { graph.report(id) is not none }
    }
  }

  if candidates.is_empty() { return [] }

  var forward = Routes(graph, :forward, members)
  var backward = Routes(graph, :backward, Set.of(in_both(suspects, members)))
  var passes = List<Pass>(), passers = Set<Id>()
  for at, candidate in candidates {
    invariant forward.direction == :forward and forward.are_real(graph)
    invariant backward.direction == :backward and backward.are_real(graph)
    invariant every pass in passes {
      not forward.has(pass.passer) and not backward.has(pass.passer)
    }

    invariant every chain: List<Id> {
      if still_stands(graph, passes, chain) { forward.has_all(chain) and backward.has_all(chain) }
    }

    invariant every id: Id { passers.has(id) == has_passer(passes, id) }
    invariant every pass in passes { may_pass(graph, policy, pass.passer) }
    invariant are_in_turn(graph, policy, waiter, passes)
    invariant every i in 0..at { not is_due(graph, policy, passes, candidates[i].id) }

    passer = candidate.id
    if not forward.has(passer) or not backward.has(passer) { continue }

    // An earlier passer is now a holder for all that were behind it or ahead of it.
    if is_next_to(graph, passer, passers) { continue }

    pass = Pass { passer, chain: loop_through(graph, waiter, passer, forward, backward) }
    proof one_more(graph, policy, waiter, passes, pass)
    passes.push(pass)
    passers.add(passer)
    forward.remove(graph, passer)
    backward.remove(graph, passer)
  }

  passes
}

// Returns the reports of those among `ids` that may pass, by job and then by id.
fn oldest_first(graph: WaitGraph, policy: Policy, ids: Set<Id>) -> List<Transaction> {
  claim every report in result {
    graph.report(report.id) == report and may_pass(graph, policy, report.id)
  }

  claim every id: Id {
    if ids.has(id) and may_pass(graph, policy, id) and graph.report(id) is some(report) {
      result.has(report)
    }
  }

  claim every j in 0..result.size {
    every i in 0..j {
      (result[i].job, result[i].id) <= (result[j].job, result[j].id)
    }
  }

  ids
    .filter_map(id => graph.report(id))
    .filter(report => check_may_pass(graph, policy, report.id))
    .sorted_by(report => (report.job, report.id))
}

// A quick test that all who may pass meet. It rules most others out, since holders are recorded
// first.
fn is_behind_first_blocker(graph: WaitGraph, id: Id) -> Bool {
  blockers = graph.blockers_of(id)
  not blockers.is_empty() and graph.is_behind(id, blockers.key_at(0))
}

fn is_next_to(graph: WaitGraph, id: Id, others: Set<Id>) -> Bool {
  claim result == any other: Id {
    others.has(other) and (graph.waits(id, other) or graph.waits(other, id))
  }

  others.has_any(graph.blockers_of(id)) or others.has_any(graph.waiters_on(id))
}

// Works out `may_pass`, which is kept apart for claims.
fn check_may_pass(graph: WaitGraph, policy: Policy, id: Id) -> Bool {
  claim result == may_pass(graph, policy, id)

  graph.blockers_of(id)
    .all(other => graph.is_behind(id, other) and graph.times_passed(other) < policy.patience)
}

// Joins the route from `waiter` to `member` with the route back.
fn loop_through(
  graph: WaitGraph,
  waiter: Id,
  member: Id,
  forward: Routes,
  backward: Routes,
) -> List<Id> {
  proved require all_loops_have(graph, waiter)
  proved require forward.direction == :forward and forward.are_real(graph) and forward.has(member)
  proved require backward.direction == :backward
    and backward.are_real(graph)
    and backward.has(member)

  claim is_loop(graph, result) and result[0] == waiter and result.has(member)
  claim result.all_distinct(id => id)
  claim every id in result { forward.has(id) or backward.has(id) }

  var others = forward.between(graph, member, waiter)
  if member != waiter {
    way_out = backward.between(graph, member, waiter).reversed()
    others = way_out + [member] + others
  }

  proof never_repeats(graph, :forward, waiter, others)
  [waiter] + others
}

// The passers' waits have ended, those that were ahead of one wait on it, and it's a holder for
// all.
pub spec fn are_granted(before: WaitGraph, passes: [Pass], after: WaitGraph) -> Bool {
  every a: Id, b: Id {
    after.waits(a, b)
      == (not has_passer(passes, a)
        and (before.waits(a, b) or (has_passer(passes, b) and before.is_behind(b, a))))
  }
    and every a: Id, b: Id {
      after.is_behind(a, b)
        == (before.is_behind(a, b) and not has_passer(passes, a) and not has_passer(passes, b))
    }
    and every id: Id {
      after.report(id) == if has_passer(passes, id) { none } else { before.report(id) }
    }
    and every id: Id {
      after.times_passed(id) == if has_passer(passes, id) { 0 } else { before.times_passed(id) }
    }
}

// Makes the passes, and returns those that were passed.
pub fn grant(edit graph: WaitGraph, passes: [Pass]) -> Set<Id> {
  claim are_granted(old graph, passes, graph)
  claim every id: Id {
    if not has_passer(passes, id) { result.has(id) == is_passed(old graph, passes, id) }
  }

  var passed = Set<Id>()
  for at, pass in passes {
    invariant are_granted(old graph, passes[..at], graph)
    invariant every id: Id {
      if not has_passer(passes[..at], id) {
        passed.has(id) == is_passed(old graph, passes[..at], id)
      }
    }

    prove every id: Id {
      has_passer(passes[..at + 1], id) == (has_passer(passes[..at], id) or id == pass.passer)
    }

    passed.extend(graph.let_pass(pass.passer))
  }

  passed
}
