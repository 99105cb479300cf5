// Chooses who passes in a queue when a wait closes one or more loops.

import ./policy { Id, Policy }
import ./routes { Routes }
import ./trail { Trail }
import ./waits { WaitGraph }

// A transaction to grant its lock out of turn, and the deadlock that this breaks.
pub data Pass {
  passer: Id,

  // Each waits on the next, and the last waits on the first, which is the one that closed the loop.
  chain: List<Id>,
}

// Returns the passes for the loops through `waiter`, in order. `suspects` has everyone in those
// loops, with the nearest first.
//
// A pass only adds waits on its passer, which no longer waits. So it never puts anyone in a loop or
// lets anyone pass, and each candidate only has to be looked at once.
pub fn choose(graph: WaitGraph, policy: Policy, waiter: Id, suspects: Set<Id>) -> List<Pass> {
  candidates = suspects
    .filter_map(id => graph.report(id))
    .filter(report => is_free_to_pass(graph, policy, report.id))
    .sorted_by(report => (report.job, report.id))
  if candidates.is_empty() { return [] }

  var ahead = Routes(graph, :ahead, leading_to(graph, waiter, suspects))
  var behind = Routes(graph, :behind, suspects)
  var passes = List<Pass>(), blocked = Set<Id>()
  for candidate in candidates {
    passer = candidate.id
    if blocked.has(passer) or not ahead.has(passer) or not behind.has(passer) { continue }

    way_out: List<Id> = if passer == waiter {
      []
    } else {
      [waiter] + behind.between(passer, waiter).reversed()
    }

    passes.push(Pass { passer, chain: way_out + [passer] + ahead.between(passer, waiter) })
    ahead.remove(graph, passer)
    behind.remove(graph, passer)

    // It's now a holder for all of these.
    blocked.add_all(graph.holders_of(passer))
    blocked.add_all(graph.waiters_on(passer))
  }

  passes
}

fn is_free_to_pass(graph: WaitGraph, policy: Policy, id: Id) -> Bool {
  graph.holders_of(id)
    .all(other => graph.is_behind(id, other) and graph.times_passed(other) < policy.patience)
}

// Returns `waiter` and the suspects that lead to it, with the nearest first.
fn leading_to(graph: WaitGraph, waiter: Id, suspects: Set<Id>) -> Set<Id> {
  var trail = Trail(:behind)
  trail.grow(graph, suspects, waiter, 0)
  trail.ids()
}

// Makes the passes, and returns those that were passed.
pub fn grant(edit graph: WaitGraph, passes: [Pass]) -> Set<Id> {
  var passed = Set<Id>()
  for pass in passes { passed.extend(graph.let_pass(pass.passer)) }
  passed
}
