// Builds the transactions and graphs that tests start from.

import ./policy { Id, Transaction }
import ./waits { WaitGraph }

// Each has a job of its own, with the same number as its id.
pub fn working(id: Id, work: u64, retries: u32 = 0) -> Transaction {
  Transaction { id, job: id, work, retries }
}

pub data Wait { waiter: Transaction, holders: List<Id>, ahead: List<Id> }

// The waiter is as `working` gives it, unless it has a `job`.
pub fn waiting(
  id: Id,
  holders: [Id] = [],
  ahead: [Id] = [],
  work: u64 = 0,
  retries: u32 = 0,
  job: u64? = none,
) -> Wait {
  Wait { waiter: Transaction { ..working(id, work, retries), job: job else id }, holders, ahead }
}

// Records the waits in order, so a transaction's later wait replaces its earlier one.
pub fn graph_of(waits: [Wait]) -> WaitGraph {
  var graph = WaitGraph()
  for wait in waits {
    graph.set_queued_waits(wait.waiter, wait.holders, wait.ahead)
  }

  graph
}
