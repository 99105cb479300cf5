// Chooses whom to abort when a wait closes one or more loops.

import ./policy { Id, Policy, Transaction }
import ./trail { Trail }
import ./waits { WaitGraph }

// A transaction to abort, and the deadlock that it's part of.
pub data Abort {
  victim: Id,

  // Each waits on the next, and the last waits on the first, which is the one that closed the loop.
  chain: List<Id>,
}

// Returns the aborts that break every loop through `waiter`.
pub fn choose(graph: WaitGraph, policy: Policy, waiter: Transaction) -> List<Abort> {
  aborts = cheapest_of_each_loop(graph, policy, waiter.id)

  // The waiter is in every one of the loops, so it can go in place of all their victims.
  if aborts.size > 1
      and not policy.protects(waiter)
      and i128(waiter.work) <= lost_work(graph, aborts) {
    return [Abort { victim: waiter.id, chain: aborts[0].chain }]
  }

  aborts
}

fn lost_work(graph: WaitGraph, aborts: [Abort]) -> i128 {
  aborts.sum(abort => i128(graph.report(abort.victim)?.work else panic("a victim is waiting")))
}

// Going from the highest rank to the lowest, each transaction is spared unless it would complete a
// loop among those that were spared before it. Breaking one loop at a time would be simpler, but a
// later abort could then make an earlier one needless.
fn cheapest_of_each_loop(graph: WaitGraph, policy: Policy, waiter: Id) -> List<Abort> {
  if graph.waiters_on(waiter).is_empty() { return [] }

  reached = reachable(graph, waiter)
  if not reached.any(id => graph.waits(id, waiter)) { return [] }

  candidates = reached.filter_map(id => graph.report(id)).sorted_by(each => policy.rank(each))
  var aborts = List<Abort>(), spared = Set<Id>(), trail = Trail()
  for candidate in reverse candidates {
    if trail.admit(graph, waiter, spared, candidate.id) is some(chain) {
      aborts.push(Abort { victim: candidate.id, chain })
    } else {
      spared.add(candidate.id)
    }
  }

  aborts
}

// Returns `start` and all that it waits on, directly or through others.
fn reachable(graph: WaitGraph, start: Id) -> Set<Id> {
  var reached = Set.of([start]), at = 0
  while at < reached.size {
    reached.add_all(graph.holders_of(reached.key_at(at)))
    at += 1
  }

  reached
}
