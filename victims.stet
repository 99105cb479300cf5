// Chooses whom to abort when a wait closes one or more loops. victim_rules.stet has the rules.

part victim_rules, proofs/background, proofs/victims

import ./aborting { Abort, has_victim }
import ./bottlenecks
import ./loops { covers_loops, is_in_every_loop, is_loop, is_waited_on, search_reaches_all }
import ./policy { Id, Policy, Transaction, rank_follows_the_rule }
import ./spared { Spared }
import ./waits { WaitGraph }

// Returns the aborts that break every loop through `waiter`. `suspects` has everyone in those
// loops.
pub fn choose(graph: WaitGraph, policy: Policy, waiter: Id, suspects: Set<Id>) -> List<Abort> {
  proved require covers_loops(graph, waiter, suspects)

  claim are_right(graph, policy, waiter, result)

  aborts = cheapest_of_each_loop(graph, policy, waiter, suspects)
  prove every usual: List<Abort> {
    if are_cheapest_of_each_loop(graph, policy, waiter, usual) {
      lose_the_same(graph, usual, aborts)
    }
  } by {
    same_victims(graph, policy, waiter, usual, aborts)
  }

  proof usual_victims_go_first(graph, policy, waiter, aborts)
  if aborts.size <= 1 { return aborts }

  // One that's in every loop can go in place of all their victims.
  chain = aborts[0].chain
  alone = cheapest_in_every_loop(graph, policy, chain)
  if not policy.protects(alone) and can_replace(graph, alone, aborts) {
    return [Abort { victim: alone.id, chain }]
  }

  aborts
}

// Of those in every loop through the chain's first member, returns the one with the lowest rank.
fn cheapest_in_every_loop(graph: WaitGraph, policy: Policy, chain: [Id]) -> Transaction {
  proved require is_loop(graph, chain) and chain.all_distinct(id => id)

  claim graph.report(result.id) == result and is_in_every_loop(graph, chain[0], result.id)
  claim every id: Id {
    if is_in_every_loop(graph, chain[0], id) { goes_first(graph, policy, result.id, id) }
  }

  prove is_in_every_loop(graph, chain[0], chain[0]) and graph.report(chain[0]) is not none
  ranked(graph, policy, Set.of(bottlenecks.find(graph, chain)))[0]
}

// Background work is never weighed against ordinary work.
fn can_replace(graph: WaitGraph, alone: Transaction, aborts: [Abort]) -> Bool {
  proved require every abort in aborts { graph.report(abort.victim) is not none }

  claim result == costs_no_more(graph, alone, aborts)

  victims = aborts.map(abort => graph.report(abort.victim) else panic("a victim is waiting"))
  if victims.all(victim => victim.is_background) {
    alone.is_background and alone.work <= victims.sum(victim => i128(victim.work))
  } else {
    alone.work <= victims.sum(victim => if victim.is_background { 0 } else { i128(victim.work) })
  }
}

// Going from the highest rank to the lowest, each transaction is spared unless it would complete a
// loop among those that were spared before it. Breaking one loop at a time would be simpler, but a
// later abort could then make an earlier one needless.
fn cheapest_of_each_loop(
  graph: WaitGraph,
  policy: Policy,
  waiter: Id,
  suspects: Set<Id>,
) -> List<Abort> {
  proved require covers_loops(graph, waiter, suspects)

  claim are_cheapest_of_each_loop(graph, policy, waiter, result)
  claim every abort in result { graph.report(abort.victim) is not none }

  candidates = ranked(graph, policy, suspects)
  var aborts = List<Abort>(), spared = Spared(graph, waiter)
  for at, candidate in reverse candidates {
    invariant spared.is_searched(graph) and spared.waiter == waiter
    invariant every i in 0..at { not spared.has(candidates[i].id) }

    invariant every i in at..candidates.size {
      spared.has(candidates[i].id) or has_victim(aborts, candidates[i].id)
    }

    invariant every abort in aborts {
      not spared.has(abort.victim) and every i in 0..at { candidates[i].id != abort.victim }
    }

    invariant every abort in aborts {
      every id in abort.chain { id == abort.victim or spared.has(id) }
    }

    // Those spared so far all outrank the candidate, which is why a victim is its chain's cheapest.
    invariant every abort in aborts { is_cheapest(graph, policy, abort) }

    if spared.admit(graph, candidate.id) is some(chain) {
      aborts.push(Abort { victim: candidate.id, chain })
    }
  }

  // A loop with no victim would be all spared, so the search would have followed it to the waiter.
  prove every chain: List<Id> {
    if is_loop(graph, chain) and chain.has(waiter) {
      any abort in aborts { chain.has(abort.victim) }
    }
  } by {
    prove every id in chain { suspects.has(id) }
    if every abort in aborts { not chain.has(abort.victim) } {
      prove every id in chain { graph.report(id) is not none }
      prove every id in chain { spared.has(id) }
      search_reaches_all(graph, chain, waiter, id => spared.is_reached_forward(id))
      is_waited_on(graph, chain, waiter)
    }
  }

  aborts
}

// Returns the reports of those among `ids` that are waiting, from the lowest rank to the highest.
fn ranked(graph: WaitGraph, policy: Policy, ids: Set<Id>) -> List<Transaction> {
  claim every report in result { graph.report(report.id) == report }
  claim every id: Id {
    if ids.has(id) and graph.report(id) is some(report) { result.has(report) }
  }

  claim every j in 0..result.size {
    every i in 0..j { policy.loses_to(result[i], result[j]) }
  }

  // Without this, the proof takes a long search.
  prove every a: Transaction, b: Transaction {
    policy.loses_to(a, b) == (policy.rank(a) < policy.rank(b))
      and (a.id == b.id or policy.rank(a) != policy.rank(b))
  } by {
    rank_follows_the_rule(policy, a, b)
  }

  ids.filter_map(id => graph.report(id)).sorted_by(report => policy.rank(report))
}
