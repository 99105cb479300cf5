// The rules for whom to abort, for claims. None of this is compiled.
//
// One more rule compares two calls, and is at the top of proofs/background.stet.

part of victims

// The aborts break every loop, none is needless, and their victims are those that README.md names.
pub spec fn are_right(graph: WaitGraph, policy: Policy, waiter: Id, aborts: [Abort]) -> Bool {
  are_all_needed(graph, waiter, aborts)
    and break_all_loops(graph, waiter, aborts)
    and are_fair(graph, policy, waiter, aborts)
    and cost_no_more_than_one(graph, policy, waiter, aborts)
}

// Each victim is in a real loop that begins with `waiter`, that names nobody twice, and that no
// other abort breaks.
pub spec fn are_all_needed(graph: WaitGraph, waiter: Id, aborts: [Abort]) -> Bool {
  every i, abort in aborts {
    is_loop(graph, abort.chain)
      and abort.chain[0] == waiter
      and abort.chain.all_distinct(id => id)
      and every j, other in aborts { abort.chain.has(other.victim) == (i == j) }
  }
}

// Every loop through `waiter` loses a member.
pub spec fn break_all_loops(graph: WaitGraph, waiter: Id, aborts: [Abort]) -> Bool {
  every chain: List<Id> {
    if is_loop(graph, chain) and chain.has(waiter) {
      any abort in aborts { chain.has(abort.victim) }
    }
  }
}

// `id` is the victim itself, or somebody that it loses to.
spec fn goes_first(graph: WaitGraph, policy: Policy, victim: Id, id: Id) -> Bool {
  id == victim
    or (graph.report(victim) is some(loser)
      and graph.report(id) is some(other)
      and policy.loses_to(loser, other))
}

// The victim loses to everyone else in its chain.
spec fn is_cheapest(graph: WaitGraph, policy: Policy, abort: Abort) -> Bool {
  every id in abort.chain { goes_first(graph, policy, abort.victim, id) }
}

// These are the usual victims. There's only one such set, as `same_victims` shows.
spec fn are_cheapest_of_each_loop(
  graph: WaitGraph,
  policy: Policy,
  waiter: Id,
  aborts: [Abort],
) -> Bool {
  are_all_needed(graph, waiter, aborts)
    and break_all_loops(graph, waiter, aborts)
    and every abort in aborts { is_cheapest(graph, policy, abort) }
}

spec fn work_of(graph: WaitGraph, aborts: [Abort]) -> Int {
  aborts.sum(abort => graph.report(abort.victim)?.work else 0)
}

spec fn is_background(graph: WaitGraph, id: Id) -> Bool {
  graph.report(id) is some(report) and report.is_background
}

spec fn are_all_background(graph: WaitGraph, aborts: [Abort]) -> Bool {
  every abort in aborts { is_background(graph, abort.victim) }
}

spec fn ordinary_work_of(graph: WaitGraph, aborts: [Abort]) -> Int {
  aborts.sum(abort => if is_background(graph, abort.victim) {
    0
  } else {
    graph.report(abort.victim)?.work else 0
  })
}

spec fn costs_no_more(graph: WaitGraph, alone: Transaction, usual: [Abort]) -> Bool {
  if are_all_background(graph, usual) {
    alone.is_background and alone.work <= work_of(graph, usual)
  } else {
    alone.work <= ordinary_work_of(graph, usual)
  }
}

// `id` is unprotected and in every loop, and aborting the cheapest of each loop instead would take
// several aborts, and cost at least as much.
spec fn is_worth_going_alone(graph: WaitGraph, policy: Policy, waiter: Id, id: Id) -> Bool {
  report = graph.report(id) else return false
  report.retries < policy.patience
    and is_in_every_loop(graph, waiter, id)
    and any usual: List<Abort> {
      are_cheapest_of_each_loop(graph, policy, waiter, usual)
        and usual.size > 1
        and costs_no_more(graph, report, usual)
    }
}

// Of those for whom that's worth it, the cheapest goes alone. If there's nobody, each victim is its
// chain's cheapest.
spec fn are_fair(graph: WaitGraph, policy: Policy, waiter: Id, aborts: [Abort]) -> Bool {
  if any id: Id { is_worth_going_alone(graph, policy, waiter, id) } {
    aborts.size == 1
      and is_worth_going_alone(graph, policy, waiter, aborts[0].victim)
      and every id: Id {
        if is_in_every_loop(graph, waiter, id) { goes_first(graph, policy, aborts[0].victim, id) }
      }
  } else {
    every abort in aborts { is_cheapest(graph, policy, abort) }
  }
}

// No more is lost than by aborting any one unprotected transaction that would have done. Any
// ordinary loss is worse than any background one.
spec fn cost_no_more_than_one(
  graph: WaitGraph,
  policy: Policy,
  waiter: Id,
  aborts: [Abort],
) -> Bool {
  every id: Id {
    if is_in_every_loop(graph, waiter, id) and graph.report(id) is some(other) {
      other.retries >= policy.patience
        or if other.is_background {
          are_all_background(graph, aborts) and work_of(graph, aborts) <= other.work
        } else {
          ordinary_work_of(graph, aborts) <= other.work
        }
    }
  }
}

// It takes two to deadlock, so every victim loses to somebody. One that has been retried enough
// only loses to others that have been too, and are older.
pub spec fn lose_to_rivals(graph: WaitGraph, policy: Policy, aborts: [Abort]) -> Bool {
  every abort in aborts {
    any id in abort.chain { id != abort.victim }
  }
    and every abort in aborts {
      if graph.report(abort.victim) is some(victim) and victim.retries >= policy.patience {
        every id in abort.chain {
          id == victim.id
            or (graph.report(id) is some(other)
              and other.retries >= policy.patience
              and (other.job, other.id) < (victim.job, victim.id))
        }
      }
    }
}
