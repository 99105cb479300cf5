# Notes

## Rules that must always hold
1. Only a transaction that's really in a deadlock is aborted or passes. The chain in the log names
   nobody twice, and is a loop of waits that stood just before that abort or pass.
2. After the named passes and aborts no loop remains, even if one wait closed several.
3. Nobody is aborted needlessly. Each victim's loop would have outlasted all the other aborts, and a
   queued wait aborts nobody for a loop that has a member who may pass.
4. Of those in a loop that their retries don't protect, a background one goes before an ordinary one,
   and of two of the same kind, the cheaper. The first in that order that's in all of a wait's loops
   goes alone whenever that replaces several and loses no more work. If they're all background, it has
   to be too. Otherwise only the ordinary ones' work counts, since how much work a background
   transaction has done never decides whether a wait aborts an ordinary one.
5. No job loses forever. After a set number of retries it's protected, and only loses to older jobs,
   with or without the background mark. So patience limits a job's losses only once it's the oldest.
   This relies on the `Job` that the service gives, so no wait is ever on record without one.
6. Nobody passes while it has a holder left, so a pass never gives out a lock that the reports show to
   be held against it.
7. Nobody is passed forever: one wait is passed in at most as many calls as the patience.
8. A wait counts from when it's reported, or a pass begins it, until it ends, and neither longer nor
   shorter. A refused call changes nothing, and a finished transaction leaves nothing behind.
9. Every call ends, since the service makes it under the mutex that guards all of its locks. A wait that
   closes no loop costs about what recording it does, plus time in proportion to the smaller of two
   sides: the waits that lead to the waiter, and those that lead on from it.

## Other rules
- IDs are the service's own. Any 64-bit number will do, including 0, and none has to be registered.
- If a victim is in several loops, its chain may be any of them that has no other victim. A passer's
  may be any that has no earlier passer.
- Naming a transaction twice in one list is the same as naming it once.
- A plain wait also counts as reporting again: the waiter keeps its place ahead of others, and its
  count of passes. Those that were ahead of it become holders, if it names them.
- Whether one that's named as ahead has a wait on record is decided when it's named. Once it counts as
  a holder, only a new report from the one behind it can make it count as ahead again.
- A transaction whose holders have all finished, or that named none, still counts against `IsIdle`
  until it stops waiting or finishes.
- Stopping or finishing a transaction that the library doesn't know does nothing.
- A breaker keeps none of the caller's slices, and shares nothing with another breaker. Its answers are
  the caller's to keep, even after `Close`.
- On a breaker that's closed, or didn't come from `New`, `Close` does nothing. Every other call returns
  `ErrClosed`, which comes before any refusal.
