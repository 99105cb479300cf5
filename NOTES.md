# Notes

## Open questions about the spec
- **Must a group of victims be the cheapest possible group?** The library takes the cheapest of each
  loop, or one transaction that's in all of them. That can cost far more than the best group. If a job
  with 10,000 units of work waits on two writers with 11, which both wait on 1,000 readers with 10, which
  wait on the job, then the job goes, though the two writers would do. The alternative is a minimum cut,
  which would take repeated searches under the service's mutex, and a rule for pricing protected jobs.
- **How is a retry recognized as the same job?** The spec gives only work and retries, and those
  can't stop two jobs from aborting each other in turn forever, since each loss puts the loser ahead.
  So a transaction also has a `job` number, which stays the same on a retry and is lower for older
  jobs. A service that keeps its ids across retries, and hands them out in order, can leave it 0.
  One that leaves it 0 but retries under new ids gets no warning, and a job can then keep losing to
  other protected jobs. The alternative is to make `job` required, and refuse 0.
- **Does a transaction wait for all of its holders, or for any one?** For all, as it does for a lock.
  A wait for any one of several, as on a pool of connections, mustn't be reported.
- **Can a transaction wait on itself?** That's refused, and nothing changes. It's most likely a lock
  upgrade that listed its own shared lock, and aborting it would hurt a transaction that isn't stuck.
- **Is there a limit on any one job's retries?** Only once it's the oldest. The spec asks that no job
  loses forever, and a fixed limit for all is impossible, since every job in a loop could be at it.

## Rules that must always hold
1. Only a transaction that's really in a deadlock is aborted, and the chain in the log is a loop of
   waits that were reported and haven't ended, which names nobody twice.
2. After the named aborts no loop remains, even if one wait closed several.
3. Nobody is aborted needlessly: each victim's loop would have outlasted all the other aborts.
4. The cheapest transaction in a loop goes, unless its retries protect it. The cheapest unprotected one
   that's in all of a wait's loops goes alone whenever that replaces several and loses no more work.
5. No job loses forever: after a set number of retries, it only loses to older jobs.
6. A wait counts from when it's reported until it ends, and neither longer nor shorter.
7. Every call ends, since the service makes it under the mutex that guards all of its locks.
8. A finished transaction leaves nothing behind.

## Other rules
- Ids are the service's own. Any 64-bit number will do, including 0, and none has to be registered.
- If a victim is in several loops, its chain may be any of them that has no other victim.
- Naming a holder twice is the same as naming it once.
- A transaction whose holders have all finished, or that named none, still counts against `IsIdle`
  until it stops waiting or finishes.
- Stopping or finishing a transaction that the library doesn't know does nothing.
