// Spots a deadlock as it forms, and names the transactions to abort.

pub module

import ./policy { Policy }
import ./victims
import ./waits { WaitGraph }

pub type Id = policy.Id
pub type Transaction = policy.Transaction
pub type Abort = victims.Abort

// Why a wait wasn't recorded.
pub type Refusal = already_aborted | waits_on_itself

// Keeps track of the waits among one service's transactions.
pub type Breaker {
  policy: Policy,
  graph: WaitGraph,

  // The victims that haven't finished rolling back. One may report a wait before it hears that it
  // was chosen, and a loop through that wait would cost somebody else a needless abort.
  aborted: Set<Id>,
}

// A job that has been retried `patience` times is protected, and from then on only loses to older
// jobs that are protected too.
export fn Breaker.new(patience: u32) -> Breaker {
  Breaker { policy: Policy { patience }, graph: WaitGraph(), aborted: Set() }
}

// Records that `waiter` now waits on all of `holders`, in place of whomever it waited on before.
// Returns the transactions that have to be aborted, whose own waits end at once.
export fn Breaker.wait(edit self, waiter: Transaction, holders: [Id]) -> List<Abort> fails Refusal {
  if @aborted.has(waiter.id) { fail :already_aborted }
  if holders.has(waiter.id) { fail :waits_on_itself }

  // There was no loop before this wait, so any loop now goes through the waiter.
  @graph.set_waits(waiter, holders)
  aborts = victims.choose(@graph, @policy, waiter)
  for abort in aborts {
    @graph.remove_waiter(abort.victim)
    @aborted.add(abort.victim)
  }

  aborts
}

// Records that a transaction no longer waits on anyone. Others may still wait on it.
export fn Breaker.stop_waiting(edit self, id: Id) { @graph.remove_waiter(id) }

// Records that a transaction has committed or rolled back, so that it neither waits nor is waited
// on. Its id can then be used again.
export fn Breaker.finish(edit self, id: Id) {
  @graph.remove_waiter(id)
  @graph.remove_holder(id)
  @aborted.swap_remove(id)
}

// Returns true if nothing is recorded, as should be the case when no transaction is running.
export fn Breaker.is_idle(self) -> Bool { @graph.is_empty() and @aborted.is_empty() }
