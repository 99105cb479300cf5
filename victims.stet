// Chooses whom to abort when a wait closes one or more loops.

part proofs/background, proofs/victims

import ./bottlenecks
import ./loops { covers_loops, is_in_every_loop, is_loop, is_waited_on, search_reaches_all }
import ./policy { Id, Policy, Transaction, rank_follows_the_rule }
import ./spared { Spared }
import ./waits { WaitGraph }

// A transaction to abort, and the deadlock that it's part of.
pub data Abort {
  victim: Id,

  // Each waits on the next, and the last waits on the first, which is the one that closed the loop.
  chain: List<Id>,
}

// Each victim is in a real loop that begins with `waiter`, that names nobody twice, and that no
// other abort breaks.
spec fn are_all_needed(graph: WaitGraph, waiter: Id, aborts: [Abort]) -> Bool {
  every i, abort in aborts {
    is_loop(graph, abort.chain)
      and abort.chain[0] == waiter
      and abort.chain.all_distinct(id => id)
      and every j, other in aborts { abort.chain.has(other.victim) == (i == j) }
  }
}

// Every loop through `waiter` loses a member.
pub spec fn break_all_loops(graph: WaitGraph, waiter: Id, aborts: [Abort]) -> Bool {
  every chain: List<Id> {
    if is_loop(graph, chain) and chain.has(waiter) {
      any abort in aborts { chain.has(abort.victim) }
    }
  }
}

// `id` is the victim itself, or somebody that it loses to.
spec fn goes_first(graph: WaitGraph, policy: Policy, victim: Id, id: Id) -> Bool {
  id == victim
    or (graph.report(victim) is some(loser)
      and graph.report(id) is some(other)
      and policy.loses_to(loser, other))
}

// The victim loses to everyone else in its chain.
spec fn is_cheapest(graph: WaitGraph, policy: Policy, abort: Abort) -> Bool {
  every id in abort.chain { goes_first(graph, policy, abort.victim, id) }
}

// These are the usual victims. There's only one such set, as `same_victims` shows.
spec fn are_cheapest_of_each_loop(
  graph: WaitGraph,
  policy: Policy,
  waiter: Id,
  aborts: [Abort],
) -> Bool {
  are_all_needed(graph, waiter, aborts)
    and break_all_loops(graph, waiter, aborts)
    and every abort in aborts { is_cheapest(graph, policy, abort) }
}

spec fn work_of(graph: WaitGraph, aborts: [Abort]) -> Int {
  aborts.sum(abort => graph.report(abort.victim)?.work else 0)
}

spec fn is_background(graph: WaitGraph, id: Id) -> Bool {
  graph.report(id) is some(report) and report.is_background
}

spec fn gives_way(graph: WaitGraph, policy: Policy, id: Id) -> Bool {
  graph.report(id) is some(report) and report.is_background and report.retries < policy.patience
}

spec fn are_all_background(graph: WaitGraph, aborts: [Abort]) -> Bool {
  every abort in aborts { is_background(graph, abort.victim) }
}

spec fn ordinary_work_of(graph: WaitGraph, aborts: [Abort]) -> Int {
  aborts.sum(abort => if is_background(graph, abort.victim) {
    0
  } else {
    graph.report(abort.victim)?.work else 0
  })
}

spec fn costs_no_more(graph: WaitGraph, alone: Transaction, usual: [Abort]) -> Bool {
  if are_all_background(graph, usual) {
    alone.is_background and alone.work <= work_of(graph, usual)
  } else {
    alone.work <= ordinary_work_of(graph, usual)
  }
}

// `id` is unprotected and in every loop, and aborting the cheapest of each loop instead would take
// several aborts, and cost at least as much.
spec fn is_worth_going_alone(graph: WaitGraph, policy: Policy, waiter: Id, id: Id) -> Bool {
  report = graph.report(id) else return false
  report.retries < policy.patience
    and is_in_every_loop(graph, waiter, id)
    and any usual: List<Abort> {
      are_cheapest_of_each_loop(graph, policy, waiter, usual)
        and usual.size > 1
        and costs_no_more(graph, report, usual)
    }
}

// Of those for whom that's worth it, the cheapest goes alone. If there's nobody, each victim is its
// chain's cheapest.
spec fn are_fair(graph: WaitGraph, policy: Policy, waiter: Id, aborts: [Abort]) -> Bool {
  if any id: Id { is_worth_going_alone(graph, policy, waiter, id) } {
    aborts.size == 1
      and is_worth_going_alone(graph, policy, waiter, aborts[0].victim)
      and every id: Id {
        if is_in_every_loop(graph, waiter, id) { goes_first(graph, policy, aborts[0].victim, id) }
      }
  } else {
    every abort in aborts { is_cheapest(graph, policy, abort) }
  }
}

// No more is lost than by aborting any one unprotected transaction that would have done. Any
// ordinary loss is worse than any background one.
spec fn cost_no_more_than_one(
  graph: WaitGraph,
  policy: Policy,
  waiter: Id,
  aborts: [Abort],
) -> Bool {
  every id: Id {
    if is_in_every_loop(graph, waiter, id) and graph.report(id) is some(other) {
      other.retries >= policy.patience
        or if other.is_background {
          are_all_background(graph, aborts) and work_of(graph, aborts) <= other.work
        } else {
          ordinary_work_of(graph, aborts) <= other.work
        }
    }
  }
}

// The aborts break every loop, none is needless, and their victims are those that README.md names.
pub spec fn are_right(graph: WaitGraph, policy: Policy, waiter: Id, aborts: [Abort]) -> Bool {
  are_all_needed(graph, waiter, aborts)
    and break_all_loops(graph, waiter, aborts)
    and are_fair(graph, policy, waiter, aborts)
    and cost_no_more_than_one(graph, policy, waiter, aborts)
}

// It takes two to deadlock, so every victim loses to somebody. One that has been retried enough
// only loses to others that have been too, and are older.
pub spec fn lose_to_rivals(graph: WaitGraph, policy: Policy, aborts: [Abort]) -> Bool {
  every abort in aborts {
    any id in abort.chain { id != abort.victim }
  }
    and every abort in aborts {
      if graph.report(abort.victim) is some(victim) and victim.retries >= policy.patience {
        every id in abort.chain {
          id == victim.id
            or (graph.report(id) is some(other)
              and other.retries >= policy.patience
              and (other.job, other.id) < (victim.job, victim.id))
        }
      }
    }
}

// The waits and the reports are the same, apart from how much work the background ones have done.
spec fn are_twins(graph: WaitGraph, twin: WaitGraph) -> Bool {
  every a: Id, b: Id { graph.waits(a, b) == twin.waits(a, b) } and every id: Id {
    if graph.report(id) is some(ours) and twin.report(id) is some(theirs) and ours.is_background {
      theirs == Transaction { ..ours, work: theirs.work }
    } else {
      graph.report(id) == twin.report(id)
    }
  }
}

// How much work a background transaction has done never decides whether an ordinary one is aborted.
pub proof fn background_work_is_ignored(
  graph: WaitGraph,
  twin: WaitGraph,
  policy: Policy,
  waiter: Id,
  suspects: Set<Id>,
  twin_suspects: Set<Id>,
) {
  require are_twins(graph, twin)
  require covers_loops(graph, waiter, suspects), covers_loops(twin, waiter, twin_suspects)

  claim if choose(graph, policy, waiter, suspects) returns ours
      and choose(twin, policy, waiter, twin_suspects) returns theirs {
    every id: Id {
      is_background(graph, id) or has_victim(ours, id) == has_victim(theirs, id)
    }
  }

  if choose(graph, policy, waiter, suspects) returns ours
      and choose(twin, policy, waiter, twin_suspects) returns theirs {
    twins_lose_the_same(graph, twin, policy, waiter, ours, theirs)
  }
}

// Returns the aborts that break every loop through `waiter`. `suspects` has everyone in those
// loops.
pub fn choose(graph: WaitGraph, policy: Policy, waiter: Id, suspects: Set<Id>) -> List<Abort> {
  proved require covers_loops(graph, waiter, suspects)

  claim are_right(graph, policy, waiter, result)

  aborts = cheapest_of_each_loop(graph, policy, waiter, suspects)
  prove every usual: List<Abort> {
    if are_cheapest_of_each_loop(graph, policy, waiter, usual) {
      lose_the_same(graph, usual, aborts)
    }
  } by {
    same_victims(graph, policy, waiter, usual, aborts)
  }

  proof usual_victims_go_first(graph, policy, waiter, aborts)
  if aborts.size <= 1 { return aborts }

  // One that's in every loop can go in place of all their victims.
  chain = aborts[0].chain
  alone = cheapest_in_every_loop(graph, policy, chain)
  if not policy.protects(alone) and can_replace(graph, alone, aborts) {
    return [Abort { victim: alone.id, chain }]
  }

  aborts
}

// Of those in every loop through the chain's first member, returns the one with the lowest rank.
fn cheapest_in_every_loop(graph: WaitGraph, policy: Policy, chain: [Id]) -> Transaction {
  proved require is_loop(graph, chain) and chain.all_distinct(id => id)

  claim graph.report(result.id) == result and is_in_every_loop(graph, chain[0], result.id)
  claim every id: Id {
    if is_in_every_loop(graph, chain[0], id) { goes_first(graph, policy, result.id, id) }
  }

  prove is_in_every_loop(graph, chain[0], chain[0]) and graph.report(chain[0]) is not none
  ranked(graph, policy, Set.of(bottlenecks.find(graph, chain)))[0]
}

// Background work is never weighed against ordinary work.
fn can_replace(graph: WaitGraph, alone: Transaction, aborts: [Abort]) -> Bool {
  proved require every abort in aborts { graph.report(abort.victim) is not none }

  claim result == costs_no_more(graph, alone, aborts)

  victims = aborts.map(abort => graph.report(abort.victim) else panic("a victim is waiting"))
  if victims.all(victim => victim.is_background) {
    alone.is_background and alone.work <= victims.sum(victim => i128(victim.work))
  } else {
    alone.work <= victims.sum(victim => if victim.is_background { 0 } else { i128(victim.work) })
  }
}

// Going from the highest rank to the lowest, each transaction is spared unless it would complete a
// loop among those that were spared before it. Breaking one loop at a time would be simpler, but a
// later abort could then make an earlier one needless.
fn cheapest_of_each_loop(
  graph: WaitGraph,
  policy: Policy,
  waiter: Id,
  suspects: Set<Id>,
) -> List<Abort> {
  proved require covers_loops(graph, waiter, suspects)

  claim are_cheapest_of_each_loop(graph, policy, waiter, result)
  claim every abort in result { graph.report(abort.victim) is not none }

  if suspects.is_empty() { return [] }

  candidates = ranked(graph, policy, suspects)
  var aborts = List<Abort>(), spared = Spared(graph, waiter)
  for at, candidate in reverse candidates {
    invariant spared.is_searched(graph) and spared.waiter == waiter
    invariant every i in 0..at { not spared.has(candidates[i].id) }

    invariant every i in at..candidates.size {
      spared.has(candidates[i].id) or any abort in aborts { abort.victim == candidates[i].id }
    }

    invariant every abort in aborts {
      not spared.has(abort.victim) and every i in 0..at { candidates[i].id != abort.victim }
    }

    invariant every abort in aborts {
      every id in abort.chain { id == abort.victim or spared.has(id) }
    }

    // Those spared so far all outrank the candidate, which is why a victim is its chain's cheapest.
    invariant every abort in aborts { is_cheapest(graph, policy, abort) }

    if spared.admit(graph, candidate.id) is some(chain) {
      aborts.push(Abort { victim: candidate.id, chain })
    }
  }

  // A loop with no victim would be all spared, so the search would have followed it to the waiter.
  prove every chain: List<Id> {
    if is_loop(graph, chain) and chain.has(waiter) {
      any abort in aborts { chain.has(abort.victim) }
    }
  } by {
    prove every id in chain { suspects.has(id) }
    if every abort in aborts { not chain.has(abort.victim) } {
      prove every id in chain { graph.report(id) is not none }
      prove every id in chain { spared.has(id) }
      search_reaches_all(graph, chain, waiter, id => spared.is_reached_forward(id))
      is_waited_on(graph, chain, waiter)
    }
  }

  aborts
}

// Returns the reports of those among `ids` that are waiting, from the lowest rank to the highest.
fn ranked(graph: WaitGraph, policy: Policy, ids: Set<Id>) -> List<Transaction> {
  claim every report in result { graph.report(report.id) == report }
  claim every id: Id {
    if ids.has(id) and graph.report(id) is some(report) { result.has(report) }
  }

  claim every j in 0..result.size {
    every i in 0..j { policy.loses_to(result[i], result[j]) }
  }

  // Without this, the proof takes a long search.
  prove every a: Transaction, b: Transaction {
    policy.loses_to(a, b) == (policy.rank(a) < policy.rank(b))
      and (a.id == b.id or policy.rank(a) != policy.rank(b))
  } by {
    rank_follows_the_rule(policy, a, b)
  }

  ids.filter_map(id => graph.report(id)).sorted_by(report => policy.rank(report))
}

pub spec fn has_victim(aborts: [Abort], id: Id) -> Bool {
  any abort in aborts { abort.victim == id }
}

// The victims' waits have ended, and each is a holder for those that were behind it.
pub spec fn are_ended(before: WaitGraph, aborts: [Abort], after: WaitGraph) -> Bool {
  every a: Id, b: Id {
    after.waits(a, b) == (before.waits(a, b) and not has_victim(aborts, a))
  }
    and every a: Id, b: Id {
      after.is_behind(a, b)
        == (before.is_behind(a, b) and not has_victim(aborts, a) and not has_victim(aborts, b))
    }
    and every id: Id {
      after.report(id) == if has_victim(aborts, id) { none } else { before.report(id) }
    }
    and every id: Id {
      after.times_passed(id) == if has_victim(aborts, id) { 0 } else { before.times_passed(id) }
    }
}

// Ends the victims' waits, and remembers them until they finish.
pub fn abort_all(edit graph: WaitGraph, edit aborted: Set<Id>, aborts: [Abort]) {
  claim are_ended(old graph, aborts, graph)
  claim every id: Id {
    aborted.has(id) == ((old aborted).has(id) or has_victim(aborts, id))
  }

  for at, abort in aborts {
    invariant are_ended(old graph, aborts[..at], graph)
    invariant every id: Id {
      aborted.has(id) == ((old aborted).has(id) or has_victim(aborts[..at], id))
    }

    prove every id: Id {
      has_victim(aborts[..at + 1], id) == (has_victim(aborts[..at], id) or id == abort.victim)
    }

    graph.remove_waiter(abort.victim)
    aborted.add(abort.victim)
  }
}
