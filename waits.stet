// Records who waits on whom.
//
// A waiter's blockers are all that it waits on. Each is either a holder of the lock, or only ahead
// of it in the queue. "Ahead" and "behind" always mean places in a queue.

import ./policy { Id, Transaction }
import ./relation { Relation }

// Each wait is kept from both ends, so that ending one never has to look through the others.
pub type WaitGraph {
  blockers: Relation,
  waiters: Relation,
  reports: Map<Id, Transaction>,

  // The part of `waiters` that's only a place in a queue. A search follows these like any other
  // wait.
  //
  // This and `passed` are tested for being empty before a removal, so that plain waits stay as
  // fast.
  behind: Relation,

  // In how many calls each present wait has been passed, if it has been.
  passed: Map<Id, u32>,
}
  claim every a: Id, b: Id { @blockers.has(a, b) == @waiters.has(b, a) }
  claim every a: Id, b: Id {
    if @blockers.has(a, b) { @reports.has(a) }
  }
  claim every id, report in @reports { report.id == id }

  // Only one that's waiting can be ahead of another, or have been passed.
  claim every a: Id, b: Id {
    if @behind.has(b, a) { @blockers.has(a, b) and @reports.has(b) }
  }
  claim every id: Id {
    if @passed.has(id) { @reports.has(id) }
  }

pub fn WaitGraph.new() -> WaitGraph {
  claim every a: Id, b: Id { not result.waits(a, b) }
  claim every id: Id { result.report(id) is none }

  WaitGraph {
    blockers: Relation(),
    waiters: Relation(),
    reports: Map(),
    behind: Relation(),
    passed: Map(),
  }
}

pub fn WaitGraph.waits(self, waiter: Id, blocker: Id) -> Bool { @blockers.has(waiter, blocker) }

// Whether `waiter` waits on `ahead` only for its turn in a queue. Any other wait is on a holder.
pub fn WaitGraph.is_behind(self, waiter: Id, ahead: Id) -> Bool {
  claim if result {
    @waits(waiter, ahead) and @report(waiter) is not none and @report(ahead) is not none
  }

  @behind.has(ahead, waiter)
}

pub fn WaitGraph.times_passed(self, id: Id) -> u32 {
  claim if @report(id) is none { result == 0 }

  @passed.get(id) else 0
}

pub fn WaitGraph.blockers_of(self, waiter: Id) -> read Set<Id> {
  claim every blocker: Id { result.has(blocker) == @waits(waiter, blocker) }

  @blockers.get(waiter)
}

pub fn WaitGraph.waiters_on(self, blocker: Id) -> read Set<Id> {
  claim every waiter: Id { result.has(waiter) == @waits(waiter, blocker) }

  @waiters.get(blocker)
}

// Returns what was reported with a transaction's last wait. That's kept until `remove_waiter`, even
// if it has no blockers left.
pub fn WaitGraph.report(self, id: Id) -> Transaction? {
  claim if result is some(report) { report.id == id }
  claim if result is none {
    every blocker: Id { not @waits(id, blocker) }
  }

  @reports.get(id)
}

// Has everyone that waits or is waited on, and so all that a search could reach.
pub spec fn WaitGraph.everyone(self) -> [Id] {
  claim every a: Id, b: Id {
    if @waits(a, b) { result.has(a) and result.has(b) }
  }

  @blockers.firsts() + @waiters.firsts()
}

pub fn WaitGraph.is_empty(self) -> Bool {
  claim result == every id: Id { @report(id) is none }

  prove if not @reports.is_empty() { @report(@reports.key_at(0)) is not none }
  @blockers.is_empty()
    and @waiters.is_empty()
    and @reports.is_empty()
    and @behind.is_empty()
    and @passed.is_empty()
}

// Makes `waiter` wait on `holders`, in place of whomever it waited on before. It keeps its place
// ahead of others, and its count of passes.
pub fn WaitGraph.set_waits(edit self, waiter: Transaction, holders: [Id]) {
  claim every a: Id, b: Id {
    @waits(a, b) == if a == waiter.id { holders.has(b) } else { (old self).waits(a, b) }
  }

  claim every a: Id, b: Id {
    @is_behind(a, b) == ((old self).is_behind(a, b) and a != waiter.id)
  }

  claim every id: Id {
    @report(id) == if id == waiter.id { waiter } else { (old self).report(id) }
  }

  claim every id: Id { @times_passed(id) == (old self).times_passed(id) }

  @clear_waits(waiter.id)
  @reports[waiter.id] = waiter
  for holder in holders {
    @blockers.add(waiter.id, holder)
    @waiters.add(holder, waiter.id)
  }
}

// Like `set_waits`, but it also waits behind those that are `ahead`. One of those counts as a
// holder if it's among `holders` too, or isn't waiting.
pub fn WaitGraph.set_queued_waits(edit self, waiter: Transaction, holders: [Id], ahead: [Id]) {
  claim every a: Id, b: Id {
    @waits(a, b)
      == if a == waiter.id { holders.has(b) or ahead.has(b) } else { (old self).waits(a, b) }
  }

  claim every a: Id, b: Id {
    @is_behind(a, b)
      == if a == waiter.id {
        ahead.has(b) and not holders.has(b) and @report(b) is not none
      } else {
        (old self).is_behind(a, b)
      }
  }

  claim every id: Id {
    @report(id) == if id == waiter.id { waiter } else { (old self).report(id) }
  }

  claim every id: Id { @times_passed(id) == (old self).times_passed(id) }

  @set_waits(waiter, holders)
  spec held = self
  for at, id in ahead {
    invariant every a: Id, b: Id {
      @blockers.has(a, b) == (held.waits(a, b) or (a == waiter.id and ahead[..at].has(b)))
    }

    invariant every a: Id, b: Id { @blockers.has(a, b) == @waiters.has(b, a) }
    invariant every a: Id, b: Id {
      @behind.has(b, a)
        == (held.is_behind(a, b)
          or (a == waiter.id and ahead[..at].has(b) and not held.waits(a, b) and @reports.has(b)))
    }

    if @blockers.has(waiter.id, id) { continue }
    @blockers.add(waiter.id, id)
    @waiters.add(id, waiter.id)
    if @reports.has(id) { @behind.add(id, waiter.id) }
  }
}

// Ends the waits of `waiter`, which becomes a holder for those that were behind it.
pub fn WaitGraph.remove_waiter(edit self, waiter: Id) {
  claim every a: Id, b: Id { @waits(a, b) == ((old self).waits(a, b) and a != waiter) }
  claim every a: Id, b: Id {
    @is_behind(a, b) == ((old self).is_behind(a, b) and a != waiter and b != waiter)
  }

  claim every id: Id {
    @report(id) == if id == waiter { none } else { (old self).report(id) }
  }

  claim every id: Id {
    @times_passed(id) == if id == waiter { 0 } else { (old self).times_passed(id) }
  }

  @clear_waits(waiter)
  if not @behind.is_empty() { _ = @behind.remove_all(waiter) }
  if not @passed.is_empty() { @passed.swap_remove(waiter) }
  @reports.swap_remove(waiter)
}

// Leaves `waiter` on record, waiting on nobody.
fn WaitGraph.clear_waits(edit self, waiter: Id) {
  claim every a: Id, b: Id { @waits(a, b) == ((old self).waits(a, b) and a != waiter) }
  claim every a: Id, b: Id {
    @is_behind(a, b) == ((old self).is_behind(a, b) and a != waiter)
  }

  claim identical(@reports, old @reports) and identical(@passed, old @passed)

  blockers = @blockers.remove_all(waiter)
  for blocker in blockers {
    invariant every a: Id, b: Id {
      @waiters.has(b, a) == if a == waiter { _rest.has(b) } else { (old self).waits(a, b) }
    }

    invariant every a: Id, b: Id {
      @behind.has(b, a) == ((old self).is_behind(a, b) and (a != waiter or _rest.has(b)))
    }

    @waiters.remove(blocker, waiter)
    if not @behind.is_empty() { @behind.remove(blocker, waiter) }
  }
}

// Ends the waits of `passer`, and makes all that were ahead of it wait on it as a holder. Returns
// those.
pub fn WaitGraph.let_pass(edit self, passer: Id) -> List<Id> {
  claim every id: Id { result.has(id) == (old self).is_behind(passer, id) }
  claim every a: Id, b: Id {
    @waits(a, b)
      == (a != passer and ((old self).waits(a, b) or (b == passer and (old self).is_behind(b, a))))
  }

  claim every a: Id, b: Id {
    @is_behind(a, b) == ((old self).is_behind(a, b) and a != passer and b != passer)
  }

  claim every id: Id {
    @report(id) == if id == passer { none } else { (old self).report(id) }
  }

  claim every id: Id {
    @times_passed(id) == if id == passer { 0 } else { (old self).times_passed(id) }
  }

  ahead = @blockers_of(passer).keys().filter(id => @is_behind(passer, id))
  prove every id: Id { ahead.has(id) == @is_behind(passer, id) }
  for at, id in ahead {
    invariant every a: Id, b: Id {
      @blockers.has(a, b) == ((old self).waits(a, b) or (b == passer and ahead[..at].has(a)))
    }

    invariant every a: Id, b: Id { @blockers.has(a, b) == @waiters.has(b, a) }

    @blockers.add(id, passer)
    @waiters.add(passer, id)
  }

  @remove_waiter(passer)
  ahead
}

// Counts one more call in which each of `ids` was passed, if it's still waiting.
pub fn WaitGraph.count_passed(edit self, ids: Set<Id>) {
  proved require every id: Id {
    if ids.has(id) { @times_passed(id) < u32.max_value() }
  }

  claim identical(self, WaitGraph { ..old self, passed: @passed })
  claim every id: Id {
    @times_passed(id)
      == (old self).times_passed(id) + if ids.has(id) and @report(id) is not none { 1 } else { 0 }
  }

  for id in ids {
    if @reports.has(id) { @passed.get_or_insert(id, 0) += 1 }
  }
}

// Ends the waits on `blocker`.
pub fn WaitGraph.remove_blocker(edit self, blocker: Id) {
  claim every a: Id, b: Id { @waits(a, b) == ((old self).waits(a, b) and b != blocker) }
  claim every a: Id, b: Id {
    @is_behind(a, b) == ((old self).is_behind(a, b) and b != blocker)
  }

  claim every id: Id { @report(id) == (old self).report(id) }
  claim every id: Id { @times_passed(id) == (old self).times_passed(id) }

  if not @behind.is_empty() { _ = @behind.remove_all(blocker) }
  waiters = @waiters.remove_all(blocker)
  for waiter in waiters {
    invariant every a: Id, b: Id {
      @blockers.has(a, b) == if b == blocker { _rest.has(a) } else { (old self).waits(a, b) }
    }

    @blockers.remove(waiter, blocker)
  }
}
