# Notes

## Rules that must always hold
1. Only a transaction that's really in a deadlock is aborted, and the chain in the log is a loop of
   waits that were reported, or began with a pass, and haven't ended, which names nobody twice.
2. After the named passes and aborts no loop remains, even if one wait closed several.
3. Nobody is aborted needlessly: each victim's loop would have outlasted all the other aborts.
4. Of those in a loop that their retries don't protect, a background one goes before an ordinary one,
   and of two of the same kind, the cheaper. The first in that order that's in all of a wait's loops
   goes alone whenever that replaces several and loses no more work. If they're all background, it has
   to be too. Otherwise only the ordinary ones' work counts.
5. No job loses forever, background or not: after a set number of retries, it only loses to older jobs.
   So patience limits a job's losses only once it's the oldest. This relies on the `Job` that the
   service gives, as README.md says.
6. A wait counts from when it's reported, or a pass begins it, until it ends, and neither longer nor
   shorter.
7. Every call ends, since the service makes it under the mutex that guards all of its locks.
8. A finished transaction leaves nothing behind.
9. No wait is ever on record without a `Job`, so a forgotten one can't make a job lose forever.
10. A refused call changes nothing.
11. Nobody passes unless it's really in a deadlock and has no holder left, so a pass never gives out a
    lock that the reports show to be held against it. Its chain is a loop that stood just before it.
12. Nobody is passed forever: one wait is passed in at most as many calls as the patience.
13. A queued wait aborts nobody for a loop that has a member who may pass.
14. How much work a background transaction has done never decides whether a wait aborts an ordinary one.
15. If nothing is marked as background, the mark's rules change no answer.
16. Protection outranks the background mark, so a protected job is treated the same with or without it.
17. A wait that closes no loop costs about what recording it does, plus time in proportion to the smaller
    of two sides: the waits that lead to the waiter, and those that lead on from it.

## Other rules
- A retry is recognized by `Job`, which is required. Any number but 0 will do, and two transactions
  may have the same one.
- A group of victims needn't be the cheapest possible group. It's the first to go of each loop, or else
  one transaction that's in all of them, as rule 4 says.
- A wait on oneself is refused. It's most likely a lock upgrade that listed its own shared lock, and
  aborting it would hurt a transaction that isn't stuck.
- Ids are the service's own. Any 64-bit number will do, including 0, and none has to be registered.
- If a victim is in several loops, its chain may be any of them that has no other victim.
- If a passer is in several loops, its chain may be any of them that has no earlier passer.
- Naming a transaction twice in one list is the same as naming it once.
- A plain wait also counts as reporting again: the waiter keeps its place ahead of others, and its
  count of passes. Those that were ahead of it become holders, if it names them.
- A pass or an abort ends a wait, so it clears that wait's count of passes too.
- Whether one that's named as ahead has a wait on record is decided when it's named. Once it counts as
  a holder, only a new report from the one behind it can make it count as ahead again.
- A transaction whose holders have all finished, or that named none, still counts against `IsIdle`
  until it stops waiting or finishes.
- Stopping or finishing a transaction that the library doesn't know does nothing.
