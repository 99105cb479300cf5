# Reviews

## 2027-01-06, at 871cb55
**No bug found.** All of this was tried from Go, on a release build:

- 3 million random calls on four breakers at once, against a new model that lists every loop. They
  mixed plain and queued waits, marks, refusals, many ties, repeated and reused IDs, and the least
  and greatest value of each number. Every pass, victim and refusal agreed, and every chain was real.
- Loops of 200,000 with eight patterns of ID, such as high bits only. Each took 0.4 to 0.6 s in all.
- 400 deadlocks of up to 20,000 passes or aborts on one breaker. Its memory stayed at 11 MB.
- Empty lists, a list inside a struct with Go pointers, closing twice, and a `Breaker` not from `New`.
- 200 runs of the demo with the race detector. None hung, and the money added up.

### For the owner to decide
README.md or NOTES.md names each of these gaps, so none counts as a bug, but each could hurt a user.
The worst come first. Unless given, patience is 3, each `Job` is the ID, and work and retries are 0.

1. **One missed `StopWaiting` can give a lock to two writers.** With queued waits, 2 waits on holder 1,
   and 3 on holder 1 with 2 ahead. 1 finishes, and the service grants 2 the lock without reporting it.
   Then 2 waits on holder 3: "let 3 pass to break 2 -> 3 -> 2", to the lock that 2 holds. Should a
   report say whether it's for a new lock?
2. **A wrong `Job` lets a job lose forever, with no error.** A job that's retried under rising IDs
   lost 1,000 of 1,000 rounds to protected rivals when everyone had `Job` 1, and also when each retry
   had a new `Job`. With its own lowest `Job` it lost 3. Is README.md's warning enough?
3. **A protected report beats any number of transfers.** 1,000 transfers (work 50) wait on a background
   job (work 0, 3 retries), which then waits on them all: all 1,000 are aborted. With a patience of 0,
   the ticket's first case aborts the transfer. The ticket has no such exception, but SPEC.md's "can't
   lose forever" needs one. This is NOTES.md's open question.
4. **A long line is slow to join for those that are waited on,** even with no deadlock, and that time
   is spent under the service's mutex. Is a pile-up of this size likely?
   - 4,000 writers join one queue, each with one other already waiting on it: 86 s in all, and 82 ms
     for the last. With nobody waiting on them it's 3.8 s. Either way the breaker holds 1 GB.
   - 20,000 each wait on the one before, each with one other already waiting on it: 12 s. The same
     waits take 0.04 s if each of those others reports just afterwards.
5. **Giving up a place in a queue can cause a false abort.** Queue 2 and 3 as in gap 1. 2 times out,
   with `StopWaiting`, and 3 doesn't report again. Then 2 waits on holder 3: "abort 3 to break
   2 -> 3 -> 2", though 3 now only waits on 1. Should there be a call for leaving a queue?
6. **The victims can cost far more than the cheapest group.** 1,000 readers (work 10) wait on 1, and
   2 and 3 (work 11) each wait on all the readers. Then 1 (work 10,000) waits on 2 and 3: 1 is aborted,
   where 2 and 3 would have lost 22.
7. **A wait for any one of several gets a false abort.** 1 waits for a connection from either 2 or 3,
   and names both. Then 2 waits on 1: 2 is aborted, though 3 would have freed them. NOTES.md forbids
   such a report, but README.md, which a caller reads, doesn't mention it.
8. **Background work can decide an ordinary abort in a later call.** Reports 1 and 2 (work 20,
   2 retries) deadlock, and 2 later deadlocks with transfer 3. If 1's work was 10, 3 survives. If it was
   30, 2 lost and came back protected, so 3 is aborted. Is the ticket's must-hold 1 only about one call?
9. **Log chains can be far longer than they need be.** 8,000 readers wait on 1, which waits on 0 both
   through one cheaper transaction and through a line of 8,000 costlier ones. Then 0 (3 retries) waits
   on the readers. Each of the 8,000 chains has 8,003 IDs where 4 would do, which is 500 MB and 1 s.

## 2027-01-06, at ef2b4c6
**One minor bug, and no wrong pass or abort.** This looked where the review above didn't, from Go, on a
release build:

- A new lock manager that follows README.md, judged by its real locks and not by the reported waits. It
  has five lock modes, upgrades, timeouts, early releases, slow rollbacks and reused IDs. In 4,000 runs
  with 500,000 aborts and 170,000 passes, nothing hung, no grant conflicted, every victim was needed,
  and every job committed once new ones stopped coming.
- Running out of memory, at 7,260 limits on the library's heap, and under real limits on the process.
  No answer was wrong, and a new breaker worked after `Close`. This found the bug below.
- 231 strides between IDs, and awkward orders of work. None took three times as long as the fastest.
- 50,000 breakers at once, a million made and closed, and `Close` while 16 goroutines call. Small calls
  stay fast after 2 million aborts at once, though the breaker then keeps 780 MB.
- The demo as a service in its own module, with a space in the library's path, built ten ways, such as
  static, PIE, `-asan` and `cgocheck2`.

### Bugs
1. **Running out of memory can end the process, where README.md promises `ErrLost`.** It's minor, since
   it took both a huge answer and a hard limit.
   - *Input:* set `RLIMIT_DATA` to 800 MB, and call `New(3)`. Every `Job` is 1, and the waits are plain.
     1,000,000 waits on 0, and each of 1,000,001 to 1,007,999 on the one before (all work 9). 2 (work 5)
     waits on 0, and 1 (work 9) on 2 and 1,007,999. Each of 10 to 8,009 (work 0) waits on 1. Then 0
     (3 retries) waits on all of 10 to 8,009. This is the shape of gap 9 above.
   - *Right answer:* the 8,000 aborts, or `ErrLost`. README.md says of the Go wrapper, "If memory runs
     out, it returns `ErrLost` from then on".
   - *What it did:* the process died inside that last `Wait`, with "fatal error: runtime: out of
     memory", every time. It also died at each limit tried from 600 to 1,000 MB. At 500 MB it returned
     `ErrLost`, and at 1,100 MB the aborts.

### For the owner to decide
These carry on from the nine above, with the same defaults. README.md or NOTES.md gives the rule behind
each, apart from the times in the last.

10. **In a crowd, a low patience makes the unluckiest job lose more.** In the demo's bank with 100
    workers of 5 jobs each, a patience of 3 gave about 11,000 aborts, and 45 to 52 for one job. A patience
    of 1,000 gave about 5,000, and 18 to 21 for one job. That's over five or more runs of each. With 200
    workers and a patience of 3, one job lost 88 times. Should README.md say how to choose it?
11. **A report that names a finished transaction can cause a false abort.** 2 finishes, and a late report
    says that 1 waits on 2. A new transaction reuses the ID 2, and waits on 1: "abort 2 to break
    2 -> 1 -> 2", though 1 waits on nobody. Should README.md advise against reusing IDs soon?
12. **A refused report can hide a deadlock.** 1 waits on 2. It then upgrades a lock that it shares with
    3, and names both 1 and 3, which gets `ErrWaitsOnItself`. If the service lets it block anyway, 3 can
    wait on 1 with no abort, and both hang. If 2 waits on 1, 2 is aborted for the wait that has ended.
13. **Reports can use up the passes that would have saved a transfer.** With queued waits, 2 (work 5)
    waits on holder 1 (work 900). Three times, a background job queues behind 2, 1 waits on it, and it
    passes and finishes. When the ordinary 6 (work 900) does the same, it's "abort 2 to break
    1 -> 6 -> 2 -> 1". The ticket does say that the mark makes no difference to passes.
14. **An abort can come where a pass would have done.** With queued waits, 2 waits on holder 1, and 3
    has only 2 ahead. If 1 then waits on 3 by `Wait`, 3 is aborted, where `WaitQueued` lets it pass. 3 is
    also aborted if a victim was queued ahead of it and hasn't finished, though that victim never got the
    lock. Should a victim that was only queued stop a pass?
15. **Bystanders make a deadlock slower to break than README.md's "Speed" suggests.** It speaks of the
    waits *ahead* of the waiter, and of a pass taking one to four times as long as an abort. In gap 14's
    loop, with 200,000 others waiting on 3, the abort takes about 1 ms and the pass 13 to 20 ms. With
    none, each takes under 7 µs.
