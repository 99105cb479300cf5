// What an abort is, and what it does to the waits on record.

import ./policy { Id }
import ./waits { WaitGraph }

// A transaction to abort, and the deadlock that it's part of.
pub data Abort {
  victim: Id,

  // Each waits on the next, and the last waits on the first, which is the one that closed the loop.
  chain: List<Id>,
}

pub spec fn has_victim(aborts: [Abort], id: Id) -> Bool {
  any abort in aborts { abort.victim == id }
}

// The victims' waits have ended, and each is a holder for those that were behind it.
pub spec fn are_ended(before: WaitGraph, aborts: [Abort], after: WaitGraph) -> Bool {
  every a: Id, b: Id {
    after.waits(a, b) == (before.waits(a, b) and not has_victim(aborts, a))
  }
    and every a: Id, b: Id {
      after.is_behind(a, b)
        == (before.is_behind(a, b) and not has_victim(aborts, a) and not has_victim(aborts, b))
    }
    and every id: Id {
      after.report(id) == if has_victim(aborts, id) { none } else { before.report(id) }
    }
    and every id: Id {
      after.times_passed(id) == if has_victim(aborts, id) { 0 } else { before.times_passed(id) }
    }
}

// Ends the victims' waits, and remembers them until they finish.
pub fn abort_all(edit graph: WaitGraph, edit aborted: Set<Id>, aborts: [Abort]) {
  claim are_ended(old graph, aborts, graph)
  claim every id: Id {
    aborted.has(id) == ((old aborted).has(id) or has_victim(aborts, id))
  }

  for at, abort in aborts {
    invariant are_ended(old graph, aborts[..at], graph)
    invariant every id: Id {
      aborted.has(id) == ((old aborted).has(id) or has_victim(aborts[..at], id))
    }

    prove every id: Id {
      has_victim(aborts[..at + 1], id) == (has_victim(aborts[..at], id) or id == abort.victim)
    }

    graph.remove_waiter(abort.victim)
    aborted.add(abort.victim)
  }
}
