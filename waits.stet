// Records who waits on whom.

import ./policy { Id, Transaction }
import ./relation { Relation }

// Each wait is kept from both ends, so that ending one never has to look through the others.
pub type WaitGraph { holders: Relation, waiters: Relation, reports: Map<Id, Transaction> }
  claim every a: Id, b: Id { @holders.has(a, b) == @waiters.has(b, a) }
  claim every a: Id, b: Id {
    if @holders.has(a, b) { @reports.has(a) }
  }
  claim every id, report in @reports { report.id == id }

pub fn WaitGraph.new() -> WaitGraph {
  claim every a: Id, b: Id { not result.waits(a, b) }
  claim every id: Id { result.report(id) is none }

  WaitGraph { holders: Relation(), waiters: Relation(), reports: Map() }
}

pub fn WaitGraph.waits(self, waiter: Id, holder: Id) -> Bool { @holders.has(waiter, holder) }

pub fn WaitGraph.holders_of(self, waiter: Id) -> read Set<Id> {
  claim every holder: Id { result.has(holder) == @waits(waiter, holder) }

  @holders.get(waiter)
}

pub fn WaitGraph.waiters_on(self, holder: Id) -> read Set<Id> {
  claim every waiter: Id { result.has(waiter) == @waits(waiter, holder) }

  @waiters.get(holder)
}

// Returns what was reported with a transaction's last wait. That's kept until `remove_waiter`, even
// if it has no holders left.
pub fn WaitGraph.report(self, id: Id) -> Transaction? {
  claim if result is some(report) { report.id == id }
  claim if result is none {
    every holder: Id { not @waits(id, holder) }
  }

  @reports.get(id)
}

// Has everyone that waits or is waited on, and so all that a search could reach.
pub spec fn WaitGraph.everyone(self) -> [Id] {
  claim every a: Id, b: Id {
    if @waits(a, b) { result.has(a) and result.has(b) }
  }

  @holders.firsts() + @waiters.firsts()
}

pub fn WaitGraph.is_empty(self) -> Bool {
  claim result == every id: Id { @report(id) is none }

  prove if not @reports.is_empty() { @report(@reports.key_at(0)) is not none }
  @holders.is_empty() and @waiters.is_empty() and @reports.is_empty()
}

// Makes `waiter` wait on `holders`, in place of whomever it waited on before.
pub fn WaitGraph.set_waits(edit self, waiter: Transaction, holders: [Id]) {
  claim every a: Id, b: Id {
    @waits(a, b) == if a == waiter.id { holders.has(b) } else { (old self).waits(a, b) }
  }

  claim every id: Id {
    @report(id) == if id == waiter.id { waiter } else { (old self).report(id) }
  }

  @remove_waiter(waiter.id)
  @reports[waiter.id] = waiter
  for holder in holders {
    @holders.add(waiter.id, holder)
    @waiters.add(holder, waiter.id)
  }
}

// Ends the waits of `waiter`.
pub fn WaitGraph.remove_waiter(edit self, waiter: Id) {
  claim every a: Id, b: Id { @waits(a, b) == ((old self).waits(a, b) and a != waiter) }
  claim every id: Id {
    @report(id) == if id == waiter { none } else { (old self).report(id) }
  }

  holders = @holders.remove_all(waiter)
  for holder in holders {
    invariant every a: Id, b: Id {
      @waiters.has(b, a) == if a == waiter { _rest.has(b) } else { (old self).waits(a, b) }
    }

    @waiters.remove(holder, waiter)
  }

  @reports.swap_remove(waiter)
}

// Ends the waits on `holder`.
pub fn WaitGraph.remove_holder(edit self, holder: Id) {
  claim every a: Id, b: Id { @waits(a, b) == ((old self).waits(a, b) and b != holder) }
  claim every id: Id { @report(id) == (old self).report(id) }

  waiters = @waiters.remove_all(holder)
  for waiter in waiters {
    invariant every a: Id, b: Id {
      @holders.has(a, b) == if b == holder { _rest.has(a) } else { (old self).waits(a, b) }
    }

    @holders.remove(waiter, holder)
  }
}
