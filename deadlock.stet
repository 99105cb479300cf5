// Spots a deadlock as it forms, and names the transactions to abort or to let pass in a queue.

pub module

// A panic would cost the service every wait that it has reported.
must not panic

// The service makes each call under the mutex that guards all of its locks.
must terminate

part proofs/deadlock

import ./loops { all_loops_have, is_loop }
import ./passes { has_passer, is_passed }
import ./policy { Policy }
import ./search
import ./victims
import ./waits { WaitGraph }

pub type Id = policy.Id
pub type Transaction = policy.Transaction
pub type Abort = victims.Abort
pub type Pass = passes.Pass

// What breaks the loops that a queued wait closed. The passes come first, in order.
pub data Remedy { passes: List<Pass> = [], aborts: List<Abort> = [] }

// Why a wait wasn't recorded. If several apply, it's the first of them.
pub type Refusal = already_aborted | waits_on_itself | no_job

// Keeps track of the waits among one service's transactions.
pub type Breaker {
  policy: Policy,
  graph: WaitGraph,

  // The victims that haven't finished rolling back. One may report a wait before it hears that it
  // was chosen, and a loop through that wait would cost somebody else a needless abort.
  aborted: Set<Id>,
}
  // No call leaves a deadlock standing.
  claim every chain: List<Id> { not is_loop(@graph, chain) }

  // A victim waits on nobody, so it can't be in another loop.
  claim every a: Id, b: Id {
    if @graph.waits(a, b) { not @aborted.has(a) }
  }

  claim every id: Id {
    if @aborted.has(id) { @graph.report(id) is none }
  }

  // Whoever is on record has a job. One that was left out would count as the oldest of all.
  claim every id: Id {
    if @graph.report(id) is some(report) { report.job != 0 }
  }

  // Nobody is passed forever.
  claim every id: Id { @graph.times_passed(id) <= @policy.patience }

pub spec fn Breaker.patience(self) -> u32 { @policy.patience }

// What was reported with a transaction's last wait, until it stops waiting, passes or is aborted.
pub spec fn Breaker.report(self, id: Id) -> Transaction? { @graph.report(id) }

pub spec fn Breaker.is_unfinished(self, id: Id) -> Bool {
  @report(id) is not none or @aborted.has(id)
}

// Whether anything at all is kept about a transaction.
spec fn Breaker.remembers(self, id: Id) -> Bool {
  @graph.report(id) is not none
    or @aborted.has(id)
    or @graph.times_passed(id) > 0
    or any other: Id {
      @graph.waits(id, other)
        or @graph.waits(other, id)
        or @graph.is_behind(id, other)
        or @graph.is_behind(other, id)
    }
}

// A job that has been retried `patience` times is protected, and from then on only loses to older
// jobs that are protected too. A wait can be passed in `patience` calls.
export fn Breaker.new(patience: u32) -> Breaker {
  claim result.policy.patience == patience and result.aborted.is_empty()
  claim every a: Id, b: Id { not result.graph.waits(a, b) }
  claim result.is_idle()

  Breaker { policy: Policy { patience }, graph: WaitGraph(), aborted: Set() }
}

// Records that `waiter` now waits on all of `holders`, in place of whomever it waited on before.
// Returns the transactions that have to be aborted, whose own waits end at once.
//
// A wait is for all that it names. A wait for any one of several, such as for a pooled connection,
// mustn't be reported, or a transaction that isn't stuck could be aborted.
export fn Breaker.wait(edit self, waiter: Transaction, holders: [Id]) -> List<Abort> fails Refusal {
  // All that has been reported, including this wait, before anyone is aborted.
  spec reported = with_wait(old @graph, waiter, holders)

  claim fails == ((old @aborted).has(waiter.id) or holders.has(waiter.id) or waiter.job == 0)
  claim if (old @aborted).has(waiter.id) { fails :already_aborted }
  claim if fails :already_aborted { (old @aborted).has(waiter.id) }
  claim if fails :waits_on_itself { holders.has(waiter.id) }
  claim if fails :no_job { not holders.has(waiter.id) }
  claim if fails { identical(self, old self) }
  claim @policy == old @policy

  claim if succeeds { victims.are_all_needed(reported, waiter.id, result) }
  claim if succeeds { victims.are_fair(reported, @policy, waiter.id, result) }
  claim if succeeds {
    victims.cost_no_more_than_one(reported, @policy, waiter.id, result)
  }

  claim if succeeds { victims.lose_to_rivals(reported, @policy, result) }

  // The victims' waits end, and no others do.
  claim if succeeds {
    every id: Id {
      @aborted.has(id) == ((old @aborted).has(id) or any abort in result { abort.victim == id })
    }
  }

  claim if succeeds {
    every a: Id, b: Id {
      @graph.waits(a, b) == (reported.waits(a, b) and not @aborted.has(a))
    }
  }

  claim if succeeds {
    every id: Id {
      @graph.report(id) == if @aborted.has(id) { none } else { reported.report(id) }
    }
  }

  // All that it names are holders, and so are the victims. Nobody else's place or count changes.
  claim if succeeds {
    every a: Id, b: Id {
      @graph.is_behind(a, b)
        == ((old @graph).is_behind(a, b)
          and a != waiter.id
          and not @aborted.has(a)
          and not @aborted.has(b))
    }
  }

  claim if succeeds {
    every id: Id {
      @graph.times_passed(id) == if @aborted.has(id) { 0 } else { (old @graph).times_passed(id) }
    }
  }

  @check(waiter, holders, [])

  // There was no loop before this call, so any loop now goes through a new wait of the waiter's. A
  // queue reports again each time that it moves up, and that mustn't cost a search.
  adds_a_wait = holders.any(holder => not @graph.waits(waiter.id, holder))
  @graph.set_waits(waiter, holders)
  prove every chain: List<Id> { adds_a_wait or not is_loop(@graph, chain) } by {
    prove not is_loop(old @graph, chain)
  }

  aborts = if adds_a_wait { victims.choose(@graph, @policy, waiter.id) } else { [] }
  spec tangled = @graph
  prove all_loops_have(tangled, waiter.id) by { loops_are_new(old @graph, tangled, waiter.id) }
  prove every id: Id { not tangled.waits(id, id) } by { prove not is_loop(old @graph, [id]) }
  victims.abort_all(edit @graph, edit @aborted, aborts)

  proof no_loop_is_left(tangled, waiter.id, aborts, @graph)
  aborts
}

// Like `wait`, for a waiter that's also queued behind the conflicting requests of those `ahead`.
// Loops are broken by passes where they can be, and the rest by aborts. A passer's wait ends at
// once, and it has to be granted its lock before any other call.
//
// This wait too is for all that it names, so a wait for any one of several mustn't be reported.
export fn Breaker.wait_queued(edit self, waiter: Transaction, holders: [Id], ahead: [Id]) -> Remedy
    fails Refusal {
  // All that has been reported, including this wait, before anyone passes.
  spec reported = with_queued_wait(old @graph, waiter, holders, ahead)
  spec names_itself = holders.has(waiter.id) or ahead.has(waiter.id)

  claim fails == ((old @aborted).has(waiter.id) or names_itself or waiter.job == 0)
  claim if (old @aborted).has(waiter.id) { fails :already_aborted }
  claim if fails :already_aborted { (old @aborted).has(waiter.id) }
  claim if fails :waits_on_itself { names_itself }
  claim if fails :no_job { not names_itself }
  claim if fails { identical(self, old self) }
  claim @policy == old @policy

  claim if succeeds {
    passes.are_in_turn(reported, @policy, waiter.id, result.passes)
  }

  claim if succeeds {
    every id: Id { not passes.is_due(reported, @policy, result.passes, id) }
  }

  // No lock is given out that's held against the passer, or that a rival was just given.
  claim if succeeds {
    every pass in result.passes {
      every id: Id {
        if reported.waits(pass.passer, id) {
          reported.is_behind(pass.passer, id)
            and reported.report(id) is not none
            and not has_passer(result.passes, id)
        }
      }
    }
  }

  // The loops that are left are broken just as a plain wait's are.
  claim if succeeds {
    victims.are_all_needed(with_passes(reported, result.passes), waiter.id, result.aborts)
  }

  claim if succeeds {
    victims.are_fair(with_passes(reported, result.passes), @policy, waiter.id, result.aborts)
  }

  claim if succeeds {
    victims.cost_no_more_than_one(
      with_passes(reported, result.passes),
      @policy,
      waiter.id,
      result.aborts,
    )
  }

  claim if succeeds { victims.lose_to_rivals(reported, @policy, result.aborts) }

  // Nobody is aborted for a loop that a pass could have broken.
  claim if succeeds {
    every abort in result.aborts {
      every id in abort.chain {
        not passes.may_pass(with_passes(reported, result.passes), @policy, id)
      }
    }
  }

  // The passers' and the victims' waits end, and no others do. Only the passed gain any.
  claim if succeeds {
    every id: Id {
      @aborted.has(id)
        == ((old @aborted).has(id) or any abort in result.aborts { abort.victim == id })
    }
  }

  claim if succeeds {
    every id: Id {
      @graph.report(id)
        == if @aborted.has(id) or has_passer(result.passes, id) {
          none
        } else {
          reported.report(id)
        }
    }
  }

  claim if succeeds {
    every a: Id, b: Id {
      @graph.waits(a, b)
        == (@graph.report(a) is not none
          and (reported.waits(a, b) or (has_passer(result.passes, b) and reported.is_behind(b, a))))
    }
  }

  claim if succeeds {
    every a: Id, b: Id {
      @graph.is_behind(a, b)
        == (reported.is_behind(a, b)
          and @graph.report(a) is not none
          and @graph.report(b) is not none)
    }
  }

  claim if succeeds {
    every id: Id {
      @graph.times_passed(id)
        == if @graph.report(id) is none {
          0
        } else {
          (old @graph).times_passed(id) + if is_passed(reported, result.passes, id) { 1 } else { 0 }
        }
    }
  }

  @check(waiter, holders, ahead)

  // As in `wait`, only a new wait can close a loop. Whether it's on a holder makes no difference.
  adds_a_wait = holders.any(id => not @graph.waits(waiter.id, id))
    or ahead.any(id => not @graph.waits(waiter.id, id))
  @graph.set_queued_waits(waiter, holders, ahead)
  spec tangled = @graph
  prove all_loops_have(tangled, waiter.id) by { loops_are_new(old @graph, tangled, waiter.id) }
  prove every chain: List<Id> { adds_a_wait or not is_loop(@graph, chain) } by {
    prove not is_loop(old @graph, chain)
  }

  suspects = if adds_a_wait { search.suspects(@graph, waiter.id) } else { Set() }
  granted = passes.choose(@graph, @policy, waiter.id, suspects)
  prove every id: Id { not tangled.waits(id, id) } by { prove not is_loop(old @graph, [id]) }
  proof passes.are_safe(tangled, @policy, waiter.id, granted)
  passed = passes.grant(edit @graph, granted)
  spec rest = @graph
  proof passes.leave_only_aborts(tangled, @policy, waiter.id, granted, rest)
  prove every id: Id { not rest.waits(id, id) } by { prove not is_loop(old @graph, [id]) }

  prove every chain: List<Id> { not (suspects.is_empty() and is_loop(rest, chain)) } by {
    prove not (suspects.is_empty() and is_loop(tangled, chain))
  }

  aborts = if suspects.is_empty() { [] } else { victims.choose(@graph, @policy, waiter.id) }
  prove every abort in aborts {
    every id in abort.chain {
      rest.report(id) is not none and rest.report(id) == tangled.report(id)
    }
  }

  prove victims.lose_to_rivals(rest, @policy, aborts)
  prove victims.lose_to_rivals(tangled, @policy, aborts)
  victims.abort_all(edit @graph, edit @aborted, aborts)
  @graph.count_passed(passed)
  proof no_loop_is_left(rest, waiter.id, aborts, @graph)
  Remedy { passes: granted, aborts }
}

fn Breaker.check(self, waiter: Transaction, holders: [Id], ahead: [Id]) {
  if @aborted.has(waiter.id) { fail Refusal.already_aborted }
  if holders.has(waiter.id) or ahead.has(waiter.id) { fail Refusal.waits_on_itself }
  if waiter.job == 0 { fail Refusal.no_job }
}

// Lets a claim speak of the graph as it is partway through `wait`.
fn with_wait(graph: WaitGraph, waiter: Transaction, holders: [Id]) -> WaitGraph {
  var next = graph
  next.set_waits(waiter, holders)
  next
}

// These two do the same for `wait_queued`.
fn with_queued_wait(
  graph: WaitGraph,
  waiter: Transaction,
  holders: [Id],
  ahead: [Id],
) -> WaitGraph {
  var next = graph
  next.set_queued_waits(waiter, holders, ahead)
  next
}

fn with_passes(graph: WaitGraph, granted: [Pass]) -> WaitGraph {
  var next = graph
  _ = passes.grant(edit next, granted)
  next
}

// Records that a transaction no longer waits on anyone. Others may still wait on it, and it's a
// holder for those that were behind it.
export fn Breaker.stop_waiting(edit self, id: Id) {
  claim every a: Id, b: Id { @graph.waits(a, b) == ((old @graph).waits(a, b) and a != id) }
  claim @graph.report(id) is none
  claim every other: Id {
    other == id or @graph.report(other) == (old @graph).report(other)
  }

  claim every a: Id, b: Id {
    @graph.is_behind(a, b) == ((old @graph).is_behind(a, b) and a != id and b != id)
  }

  claim every other: Id {
    @graph.times_passed(other) == if other == id { 0 } else { (old @graph).times_passed(other) }
  }

  claim @aborted == old @aborted and @policy == old @policy

  @graph.remove_waiter(id)
}

// Records that a transaction has committed or rolled back, so that it neither waits nor is waited
// on. Its id can then be used again.
export fn Breaker.finish(edit self, id: Id) {
  claim not @remembers(id)
  claim every a: Id, b: Id {
    @graph.waits(a, b) == ((old @graph).waits(a, b) and a != id and b != id)
  }

  claim every other: Id {
    other == id or @graph.report(other) == (old @graph).report(other)
  }

  claim every other: Id {
    @aborted.has(other) == ((old @aborted).has(other) and other != id)
  }

  claim every a: Id, b: Id {
    @graph.is_behind(a, b) == ((old @graph).is_behind(a, b) and a != id and b != id)
  }

  claim every other: Id {
    other == id or @graph.times_passed(other) == (old @graph).times_passed(other)
  }

  claim @policy == old @policy

  @graph.remove_waiter(id)
  @graph.remove_holder(id)
  @aborted.swap_remove(id)
}

// Returns true if nothing is recorded, as should be the case when no transaction is running.
export fn Breaker.is_idle(self) -> Bool {
  claim result == every id: Id { not @remembers(id) }

  @graph.is_empty() and @aborted.is_empty()
}
