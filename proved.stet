// Rules about whole runs. Each function makes any calls to a real Breaker, and only proofs and
// tests use it.

import ./deadlock { Breaker, Id, Transaction }

pub type Call =
  | wait(Transaction, List<Id>)
  | wait_queued(Transaction, List<Id>, List<Id>)
  | stop_waiting(Id)
  | finish(Id)

fn Call.waiter(self) -> Transaction? {
  match self {
    :wait(waiter, _) | :wait_queued(waiter, _, _) => waiter
    :stop_waiting(_) | :finish(_) => none
  }
}

// What's on record about a transaction once a call has been heard, before anyone is aborted.
spec fn report_during(breaker: Breaker, call: Call, id: Id) -> Transaction? {
  if call.waiter() is some(waiter) and waiter.id == id { waiter } else { breaker.report(id) }
}

// The transaction isn't protected, or somebody else's job is at least as old.
spec fn may_lose(breaker: Breaker, call: Call, id: Id) -> Bool {
  victim = report_during(breaker, call, id) else return false
  victim.retries < breaker.patience() or any rival: Id {
    rival != id and report_during(breaker, call, rival) is some(other) and other.job <= victim.job
  }
}

// Makes a call, and returns its victims.
fn make(edit breaker: Breaker, call: Call) -> List<Id> {
  claim breaker.patience() == (old breaker).patience()
  claim every id: Id {
    if breaker.report(id) is some(report) {
      not result.has(id)
        and ((old breaker).report(id) == report or report_during(old breaker, call, id) == report)
    }
  }

  claim every id: Id {
    if breaker.is_unfinished(id) {
      (old breaker).is_unfinished(id) or (call.waiter() is some(waiter) and waiter.id == id)
    }
  }

  claim if call is :finish(id) { not breaker.is_unfinished(id) }

  claim every id in result { may_lose(old breaker, call, id) }

  aborts = match call {
    :wait(waiter, holders) => breaker.wait(waiter, holders) catch _ { return [] }
    :wait_queued(waiter, holders, ahead) => (breaker.wait_queued(
      waiter, holders, ahead,
    ).aborts) catch _ {
      return []
    }
    :stop_waiting(id) => {
      breaker.stop_waiting(id)
      return []
    }
    :finish(id) => {
      breaker.finish(id)
      return []
    }
  }

  prove every abort in aborts {
    every id in abort.chain { report_during(old breaker, call, id) is not none }
  }

  prove every abort in aborts { may_lose(old breaker, call, abort.victim) } by {
    if abort.chain.first_where(id => id != abort.victim) is some(rival) {
      prove may_lose(old breaker, call, abort.victim)
    }
  }

  aborts.map(abort => abort.victim)
}

// Whatever has happened, nothing is left once everyone that reported a wait has finished.
pub fn is_idle_after(patience: u32, calls: [Call]) -> Bool {
  claim result

  var breaker = Breaker(patience), running = Set<Id>()
  for call in calls {
    invariant every id: Id {
      if not running.has(id) { not breaker.is_unfinished(id) }
    }

    _ = make(edit breaker, call)
    if call.waiter() is some(waiter) { running.add(waiter.id) }
    if call is :finish(id) { running.swap_remove(id) }
  }

  for id in running {
    invariant every other: Id {
      if breaker.is_unfinished(other) { _rest.has(other) }
    }

    breaker.finish(id)
  }

  breaker.is_idle()
}

// What can happen while the oldest job runs. It waits, is retried under a new id, gains or loses
// the background mark, or others call.
pub type Event =
  | wait(u64, List<Id>)
  | wait_queued(u64, List<Id>, List<Id>)
  | retry(Id)
  | mark(Bool)
  | other(Call)

// The attempt is the only one of its job, and every other job that's waiting is younger.
spec fn is_oldest(breaker: Breaker, attempt: Transaction) -> Bool {
  every id: Id {
    if breaker.report(id) is some(report) {
      if id == attempt.id {
        report.job == attempt.job and report.retries == attempt.retries
      } else {
        report.job > attempt.job
      }
    }
  }
}

// Follows a job from when it becomes the oldest, and returns how often it has lost in all. It never
// loses again once that's `patience` times, however many others come and go, and even if they or it
// have left out their job.
pub fn losses_of_oldest(edit breaker: Breaker, first: Transaction, events: [Event]) -> u32 {
  proved require is_oldest(breaker, first)
  claim result <= max(first.retries, (old breaker).patience())

  var attempt = first
  for event in events {
    invariant is_oldest(breaker, attempt)
    invariant breaker.patience() == (old breaker).patience()
    invariant attempt.retries <= max(first.retries, breaker.patience())

    call: Call = match event {
      :wait(work, holders) => :wait(Transaction { ..attempt, work }, holders)
      :wait_queued(work, holders, ahead) =>
        :wait_queued(Transaction { ..attempt, work }, holders, ahead)
      :retry(id) => {
        breaker.finish(attempt.id)
        breaker.finish(id)
        attempt.id = id
        continue
      }
      :mark(is_background) => {
        attempt.is_background = is_background
        continue
      }
      :other(other)
        if other.waiter() is some(rival)
          and (rival.id == attempt.id or 0 < rival.job <= attempt.job) => continue
      :other(other) => other
    }

    if make(edit breaker, call).has(attempt.id) { attempt.retries += 1 }
  }

  attempt.retries
}
