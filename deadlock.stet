// Spots a deadlock as it forms, and names the transactions to abort or to let pass in a queue.

pub module

// A panic would cost the service every wait that it has reported.
must not panic

// The service makes each call under the mutex that guards all of its locks.
must terminate

part proofs/deadlock

import ./aborting { has_victim }
import ./loops { all_loops_have, covers_loops, is_loop }
import ./passes { has_passer, is_passed }
import ./policy { Policy }
import ./search
import ./victims
import ./waits { WaitGraph }

pub type Id = policy.Id
pub type Transaction = policy.Transaction
pub type Abort = aborting.Abort
pub type Pass = passes.Pass

// What breaks the loops that a queued wait closed. The passes come first, in order.
pub data Remedy { passes: List<Pass> = [], aborts: List<Abort> = [] }

// Why a wait wasn't recorded. If several apply, it's the first of them.
pub type Refusal = already_aborted | waits_on_itself | no_job

// Keeps track of the waits among one service's transactions.
pub type Breaker {
  policy: Policy,
  graph: WaitGraph,

  // The victims that haven't finished rolling back. One may report a wait before it hears that it
  // was chosen, and a loop through that wait would cost somebody else a needless abort.
  aborted: Set<Id>,
}
  // No call leaves a deadlock standing.
  claim every chain: List<Id> { not is_loop(@graph, chain) }

  // A victim waits on nobody, so it can't be in another loop.
  claim every a: Id, b: Id {
    if @graph.waits(a, b) { not @aborted.has(a) }
  }

  claim every id: Id {
    if @aborted.has(id) { @graph.report(id) is none }
  }

  // Whoever is on record has a job. One that was left out would count as the oldest of all.
  claim every id: Id {
    if @graph.report(id) is some(report) { report.job != 0 }
  }

  // Nobody is passed forever.
  claim every id: Id { @graph.times_passed(id) <= @policy.patience }

pub spec fn Breaker.patience(self) -> u32 { @policy.patience }

// What was reported with a transaction's last wait, until it stops waiting, passes or is aborted.
pub spec fn Breaker.report(self, id: Id) -> Transaction? { @graph.report(id) }

pub spec fn Breaker.is_unfinished(self, id: Id) -> Bool {
  @report(id) is not none or @aborted.has(id)
}

// Whether anything at all is kept about a transaction.
spec fn Breaker.remembers(self, id: Id) -> Bool {
  @graph.report(id) is not none
    or @aborted.has(id)
    or @graph.times_passed(id) > 0
    or any other: Id {
      @graph.waits(id, other)
        or @graph.waits(other, id)
        or @graph.is_behind(id, other)
        or @graph.is_behind(other, id)
    }
}

// README.md's table of errors, for claims. A plain wait has nobody `ahead`.
spec fn Breaker.refusal(self, waiter: Transaction, holders: [Id], ahead: [Id]) -> Refusal? {
  if @aborted.has(waiter.id) { return :already_aborted }
  if (holders + ahead).has(waiter.id) { return :waits_on_itself }
  if waiter.job == 0 { :no_job } else { none }
}

// What a wait of either kind leaves on record. `reported` is the graph of `before` with that wait.
// The passers' and the victims' waits have ended, and no others have. Only the passed gain any.
spec fn Breaker.has_carried_out(
  self,
  before: Breaker,
  reported: WaitGraph,
  granted: [Pass],
  aborts: [Abort],
) -> Bool {
  @policy == before.policy
    and every id: Id {
      @aborted.has(id) == (before.aborted.has(id) or has_victim(aborts, id))
    }
    and every id: Id {
      @report(id)
        == if @aborted.has(id) or has_passer(granted, id) { none } else { reported.report(id) }
    }
    and every a: Id, b: Id {
      @graph.waits(a, b)
        == (@report(a) is not none
          and (reported.waits(a, b) or (has_passer(granted, b) and reported.is_behind(b, a))))
    }
    and every a: Id, b: Id {
      @graph.is_behind(a, b)
        == (reported.is_behind(a, b) and @report(a) is not none and @report(b) is not none)
    }
    and every id: Id {
      @graph.times_passed(id)
        == if @report(id) is none {
          0
        } else {
          before.graph.times_passed(id) + if is_passed(reported, granted, id) { 1 } else { 0 }
        }
    }
}

// A job that has been retried `patience` times is protected, and from then on only loses to older
// jobs that are protected too. A wait can be passed in `patience` calls.
export fn Breaker.new(patience: u32) -> Breaker {
  claim result.policy.patience == patience and result.aborted.is_empty()
  claim every a: Id, b: Id { not result.graph.waits(a, b) }
  claim result.is_idle()

  Breaker { policy: Policy { patience }, graph: WaitGraph(), aborted: Set() }
}

// Records that `waiter` now waits on all of `holders`, in place of whomever it waited on before.
// Returns the transactions that have to be aborted, whose own waits end at once.
//
// A wait is for all that it names. A wait for any one of several, such as for a pooled connection,
// mustn't be reported, or a transaction that isn't stuck could be aborted.
export fn Breaker.wait(edit self, waiter: Transaction, holders: [Id]) -> List<Abort> fails Refusal {
  spec refusal = (old self).refusal(waiter, holders, [])
  spec reported = with_wait(old @graph, waiter, holders, [])

  claim fails == (refusal is not none)
  claim if fails Refusal(reason) { refusal == reason and identical(self, old self) }
  claim if succeeds { victims.are_right(reported, @policy, waiter.id, result) }
  claim if succeeds { victims.lose_to_rivals(reported, @policy, result) }
  claim if succeeds { @has_carried_out(old self, reported, [], result) }

  // `are_right` says this too, but its proof assumes that `with_wait` returns, so proved.stet can't
  // use it.
  claim if succeeds { victims.are_all_needed(reported, waiter.id, result) }

  @check(waiter, holders, [])
  suspects = record(edit @graph, waiter, holders, [])
  abort_victims(edit @graph, edit @aborted, @policy, waiter.id, suspects)
}

// Like `wait`, for a waiter that's also queued behind the conflicting requests of those `ahead`.
// Loops are broken by passes where they can be, and the rest by aborts. A passer's wait ends at
// once, and it has to be granted its lock before any other call.
//
// This wait too is for all that it names, so a wait for any one of several mustn't be reported.
export fn Breaker.wait_queued(edit self, waiter: Transaction, holders: [Id], ahead: [Id]) -> Remedy
    fails Refusal {
  spec refusal = (old self).refusal(waiter, holders, ahead)
  spec reported = with_wait(old @graph, waiter, holders, ahead)

  claim fails == (refusal is not none)
  claim if fails Refusal(reason) { refusal == reason and identical(self, old self) }
  claim if succeeds {
    passes.are_right(reported, @policy, waiter.id, result.passes)
  }

  claim if succeeds { passes.take_no_held_lock(reported, result.passes) }

  // The loops that are left are broken just as a plain wait's are, and no pass could have done it.
  claim if succeeds {
    victims.are_right(with_passes(reported, result.passes), @policy, waiter.id, result.aborts)
  }

  claim if succeeds {
    every abort in result.aborts {
      passes.none_may_pass(with_passes(reported, result.passes), @policy, abort.chain)
    }
  }

  claim if succeeds { victims.lose_to_rivals(reported, @policy, result.aborts) }
  claim if succeeds {
    @has_carried_out(old self, reported, result.passes, result.aborts)
  }

  // This is for proved.stet, as in `wait`.
  claim if succeeds {
    victims.are_all_needed(with_passes(reported, result.passes), waiter.id, result.aborts)
  }

  @check(waiter, holders, ahead)
  var suspects = record(edit @graph, waiter, holders, ahead)
  if suspects.is_empty() {
    proof needs_no_remedy(@graph, @policy, waiter.id, suspects)
    return Remedy {}
  }

  (granted, passed) = grant_passes(edit @graph, @policy, waiter.id, edit suspects)
  aborts = abort_victims(edit @graph, edit @aborted, @policy, waiter.id, suspects)
  @graph.count_passed(passed)
  Remedy { passes: granted, aborts }
}

fn Breaker.check(self, waiter: Transaction, holders: [Id], ahead: [Id]) {
  if @aborted.has(waiter.id) { fail Refusal.already_aborted }
  if holders.has(waiter.id) or ahead.has(waiter.id) { fail Refusal.waits_on_itself }
  if waiter.job == 0 { fail Refusal.no_job }
}

// Records a wait, and returns those that could be in a loop that it closes.
//
// This and the next two take a Breaker's fields, since its claims don't hold while a loop stands.
fn record(edit graph: WaitGraph, waiter: Transaction, holders: [Id], ahead: [Id]) -> Set<Id> {
  proved require every chain: List<Id> { not is_loop(graph, chain) }
  proved require not holders.has(waiter.id) and not ahead.has(waiter.id)

  claim identical(graph, with_wait(old graph, waiter, holders, ahead))
  claim is_tangled_by(graph, waiter.id, result)

  // There was no loop before this call, so any loop now goes through a new wait of the waiter's. A
  // queue reports again each time that it moves up, and that mustn't cost a search.
  adds_a_wait = holders.any(id => not graph.waits(waiter.id, id))
    or ahead.any(id => not graph.waits(waiter.id, id))
  graph.set_queued_waits(waiter, holders, ahead)
  proof loops_are_new(old graph, graph, waiter.id)
  if adds_a_wait { search.suspects(graph, waiter.id) } else { Set() }
}

// Breaks the loops that passes can, and leaves `suspects` with those that could be in the rest.
// Returns the passes, and those that were passed.
fn grant_passes(
  edit graph: WaitGraph,
  policy: Policy,
  waiter: Id,
  edit suspects: Set<Id>,
) -> (List<Pass>, Set<Id>) {
  proved require is_tangled_by(graph, waiter, suspects)

  claim passes.are_right(old graph, policy, waiter, result.0)
  claim passes.take_no_held_lock(old graph, result.0)
  claim identical(graph, with_passes(old graph, result.0))
  claim passes.are_granted(old graph, result.0, graph)
  claim every id: Id {
    if not has_passer(result.0, id) { result.1.has(id) == is_passed(old graph, result.0, id) }
  }

  claim every id: Id {
    if result.1.has(id) { graph.times_passed(id) < policy.patience }
  }

  claim is_tangled_by(graph, waiter, suspects)
  claim every chain: List<Id> {
    if is_loop(graph, chain) { passes.none_may_pass(graph, policy, chain) }
  }

  granted = passes.choose(graph, policy, waiter, suspects)
  proof passes.are_safe(graph, policy, waiter, granted)
  passed = passes.grant(edit graph, granted)
  proof passes.leave_only_aborts(old graph, policy, waiter, granted, graph)

  // Passes usually leave no loop, and a new search shows that sooner than ranking the old suspects.
  if not granted.is_empty() { suspects = search.suspects(graph, waiter) }
  (granted, passed)
}

// Breaks every loop, and returns the aborts that do it.
fn abort_victims(
  edit graph: WaitGraph,
  edit aborted: Set<Id>,
  policy: Policy,
  waiter: Id,
  suspects: Set<Id>,
) -> List<Abort> {
  proved require is_tangled_by(graph, waiter, suspects)

  claim victims.are_right(old graph, policy, waiter, result)
  claim victims.lose_to_rivals(old graph, policy, result)
  claim aborting.are_ended(old graph, result, graph)
  claim every id: Id {
    aborted.has(id) == ((old aborted).has(id) or has_victim(result, id))
  }

  claim every chain: List<Id> { not is_loop(graph, chain) }

  if suspects.is_empty() { return [] }

  aborts = victims.choose(graph, policy, waiter, suspects)
  aborting.abort_all(edit graph, edit aborted, aborts)
  proof no_loop_is_left(old graph, waiter, aborts, graph)
  aborts
}

// Lets a claim speak of the graph as it is once a wait is recorded, before any pass or abort.
fn with_wait(graph: WaitGraph, waiter: Transaction, holders: [Id], ahead: [Id]) -> WaitGraph {
  var next = graph
  next.set_queued_waits(waiter, holders, ahead)
  next
}

// The same once the passes are granted, before any abort.
fn with_passes(graph: WaitGraph, granted: [Pass]) -> WaitGraph {
  var next = graph
  _ = passes.grant(edit next, granted)
  next
}

// Records that a transaction no longer waits on anyone. Others may still wait on it, and it's a
// holder for those that were behind it.
export fn Breaker.stop_waiting(edit self, id: Id) {
  claim every a: Id, b: Id { @graph.waits(a, b) == ((old @graph).waits(a, b) and a != id) }
  claim @graph.report(id) is none
  claim every other: Id {
    other == id or @graph.report(other) == (old @graph).report(other)
  }

  claim every a: Id, b: Id {
    @graph.is_behind(a, b) == ((old @graph).is_behind(a, b) and a != id and b != id)
  }

  claim every other: Id {
    @graph.times_passed(other) == if other == id { 0 } else { (old @graph).times_passed(other) }
  }

  claim @aborted == old @aborted and @policy == old @policy

  @graph.remove_waiter(id)
}

// Records that a transaction has committed or rolled back, so that it neither waits nor is waited
// on. Its id can then be used again.
export fn Breaker.finish(edit self, id: Id) {
  claim not @remembers(id)
  claim every a: Id, b: Id {
    @graph.waits(a, b) == ((old @graph).waits(a, b) and a != id and b != id)
  }

  claim every other: Id {
    other == id or @graph.report(other) == (old @graph).report(other)
  }

  claim every other: Id {
    @aborted.has(other) == ((old @aborted).has(other) and other != id)
  }

  claim every a: Id, b: Id {
    @graph.is_behind(a, b) == ((old @graph).is_behind(a, b) and a != id and b != id)
  }

  claim every other: Id {
    other == id or @graph.times_passed(other) == (old @graph).times_passed(other)
  }

  claim @policy == old @policy

  @graph.remove_waiter(id)
  @graph.remove_blocker(id)
  @aborted.swap_remove(id)
}

// Returns true if nothing is recorded, as should be the case when no transaction is running.
export fn Breaker.is_idle(self) -> Bool {
  claim result == every id: Id { not @remembers(id) }

  @graph.is_empty() and @aborted.is_empty()
}
