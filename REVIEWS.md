# Reviews

## 2027-01-06, at 871cb55
**No bug found.** All of this was tried from Go, on a release build:

- 3 million random calls on four breakers at once, against a new model that lists every loop. They
  mixed plain and queued waits, marks, refusals, many ties, repeated and reused IDs, and the least
  and greatest value of each number. Every pass, victim and refusal agreed, and every chain was real.
- Loops of 200,000 with eight patterns of ID, such as high bits only. Each took 0.4 to 0.6 s in all.
- 400 deadlocks of up to 20,000 passes or aborts on one breaker. Its memory stayed at 11 MB.
- Empty lists, a list inside a struct with Go pointers, closing twice, and a `Breaker` not from `New`.
- 200 runs of the demo with the race detector. None hung, and the money added up.

### For the owner to decide
README.md or NOTES.md names each of these gaps, so none counts as a bug, but each could hurt a user.
The worst come first. Unless given, patience is 3, each `Job` is the ID, and work and retries are 0.

1. **One missed `StopWaiting` can give a lock to two writers.** With queued waits, 2 waits on holder 1,
   and 3 on holder 1 with 2 ahead. 1 finishes, and the service grants 2 the lock without reporting it.
   Then 2 waits on holder 3: "let 3 pass to break 2 -> 3 -> 2", to the lock that 2 holds. Should a
   report say whether it's for a new lock?
2. **A wrong `Job` lets a job lose forever, with no error.** A job that's retried under rising IDs
   lost 1,000 of 1,000 rounds to protected rivals when everyone had `Job` 1, and also when each retry
   had a new `Job`. With its own lowest `Job` it lost 3. Is README.md's warning enough?
3. **A protected report beats any number of transfers.** 1,000 transfers (work 50) wait on a background
   job (work 0, 3 retries), which then waits on them all: all 1,000 are aborted. With a patience of 0,
   the ticket's first case aborts the transfer. The ticket has no such exception, but SPEC.md's "can't
   lose forever" needs one. This is NOTES.md's open question.
4. **A long line is slow to join for those that are waited on,** even with no deadlock, and that time
   is spent under the service's mutex. Is a pile-up of this size likely?
   - 4,000 writers join one queue, each with one other already waiting on it: 86 s in all, and 82 ms
     for the last. With nobody waiting on them it's 3.8 s. Either way the breaker holds 1 GB.
   - 20,000 each wait on the one before, each with one other already waiting on it: 12 s. The same
     waits take 0.04 s if each of those others reports just afterwards.
5. **Giving up a place in a queue can cause a false abort.** Queue 2 and 3 as in gap 1. 2 times out,
   with `StopWaiting`, and 3 doesn't report again. Then 2 waits on holder 3: "abort 3 to break
   2 -> 3 -> 2", though 3 now only waits on 1. Should there be a call for leaving a queue?
6. **The victims can cost far more than the cheapest group.** 1,000 readers (work 10) wait on 1, and
   2 and 3 (work 11) each wait on all the readers. Then 1 (work 10,000) waits on 2 and 3: 1 is aborted,
   where 2 and 3 would have lost 22.
7. **A wait for any one of several gets a false abort.** 1 waits for a connection from either 2 or 3,
   and names both. Then 2 waits on 1: 2 is aborted, though 3 would have freed them. NOTES.md forbids
   such a report, but README.md, which a caller reads, doesn't mention it.
8. **Background work can decide an ordinary abort in a later call.** Reports 1 and 2 (work 20,
   2 retries) deadlock, and 2 later deadlocks with transfer 3. If 1's work was 10, 3 survives. If it was
   30, 2 lost and came back protected, so 3 is aborted. Is the ticket's must-hold 1 only about one call?
9. **Log chains can be far longer than they need be.** 8,000 readers wait on 1, which waits on 0 both
   through one cheaper transaction and through a line of 8,000 costlier ones. Then 0 (3 retries) waits
   on the readers. Each of the 8,000 chains has 8,003 IDs where 4 would do, which is 500 MB and 1 s.
