# deadlock

This library finds deadlocks for a Go database service, at the moment that they form. Your service tells
it who waits on whom. When a wait closes a loop, that same call returns the cheapest transaction to
abort, with the chain of waits for your log. If the loop runs through a queue, it can often name one to
let pass instead, so that no work is lost. Locks, rollback and retries stay with your service.

The library is written in Stet, and called through cgo. Its rules are proved: it only names a transaction
that's really in a loop of the waits that you reported, it leaves no loop standing, and the oldest job
can only lose a set number of times. Its speed and its Go wrapper are only tested.
[The full list](#whats-proved-and-whats-tested) is further down.

## Break your first deadlock
You need `stet`, Go 1.22 or later, and a C compiler. Build the library in this folder. The first build
takes a few minutes, since it checks the proofs.

    stet release --lib c deadlock.stet -o hosts/go/lib

Then, from the same folder, make an empty module that uses it.

```sh
library="$PWD/hosts/go"
mkdir ../first-deadlock
cd ../first-deadlock
go mod init first-deadlock
go mod edit -require deadlock@v0.0.0 -replace deadlock="$library"
```

Save this there as main.go.

```go
package main

import (
	"fmt"
	"log"

	"deadlock"
)

func main() {
	breaker, err := deadlock.New(3) // A job is protected after 3 retries. A crowd needs more.
	if err != nil {
		log.Fatal(err)
	}
	defer breaker.Close()

	wait := func(waiter deadlock.Transaction, holders ...deadlock.ID) {
		aborts, err := breaker.Wait(waiter, holders...)
		if err != nil {
			log.Fatal(err)
		}
		for _, abort := range aborts {
			fmt.Println(abort)
			// Roll abort.Victim back here, and then report that it has finished.
			if err := breaker.Finish(abort.Victim); err != nil {
				log.Fatal(err)
			}
		}
	}

	wait(deadlock.Transaction{ID: 1, Job: 1, Work: 40}, 2) // 1 waits on 2.
	wait(deadlock.Transaction{ID: 3, Job: 3, Work: 1}, 1)  // 3 is cheap, but only waits on 1.
	wait(deadlock.Transaction{ID: 2, Job: 2, Work: 90}, 1) // 2 waits on 1, which closes the loop.
}
```

Run it with `go run .`, and it prints this line.

```text
abort 1 to break 2 -> 1 -> 2
```

Transactions 1 and 2 wait on each other, and 1 is the *victim* because it has less work to lose.
Aborting 3 would have been cheaper still, but wouldn't have freed anyone.

`ID` names one attempt at a job, and `Job` names the job through all of its retries. `Work` is what an
abort would lose, in any unit that you choose. The number that you give `New` is the *patience*, which
is how often a job is retried before it's [protected](#who-is-aborted).

For a whole service, run `go run ./cmd/bank` in hosts/go. That demo is a small bank whose transfers and
audits keep deadlocking, and [its lock table](hosts/go/cmd/bank/locks.go) shows where each call goes.

## Use it in a service
Your service reports each of these four events.

| When a transaction | Call |
|-|-|
| blocks, or those that block it change | `Wait(transaction, holders...)`, with **all** that it now waits on |
| does so in a queue where it could pass | `WaitQueued(transaction, holders, ahead)` instead, as [below](#passing-in-a-queue) |
| gets its lock, or gives up waiting | `StopWaiting(id)` |
| has committed or rolled back | `Finish(id)` |

The answers are only as good as those reports, so follow these rules.

- **A wait of either kind is for all that it names. Don't report a wait for any one of several,** such
  as for a pooled connection. If 1 needs one from either 2 or 3 and names both, and 2 then waits on 1,
  one of them is aborted, though 3 would have freed them both. A deadlock through a wait that you leave
  out isn't seen, so keep a timeout on it.
- Make each call under the mutex that guards your locks. Any goroutine may call, but the library
  believes reports in the order that they arrive, and a stale one could get the wrong job aborted.
  That includes one that names a finished transaction, if its `ID` is then used again.
- `Finish` also ends the waits *on* a transaction, so those behind it needn't report again.
  `StopWaiting` doesn't. If a transaction gives up its place in a queue, or releases a lock early, report
  again for those behind it before you let go of the mutex.
- Roll back every victim, which may be the waiter itself, and then call `Finish` for it.
- Apart from passes, grant each lock in the order that it was asked for, as the demo does, or newcomers
  can starve a job that's never aborted. A waiter then also waits on the conflicting requests queued
  ahead of it. Give those to `WaitQueued` as `ahead`, or to `Wait` among the holders.
- Give every transaction a `Job` other than 0, and a lower one to a job that began earlier. The ID of
  its first attempt will do, if your IDs rise and start above 0. Two may have the same `Job`, but that
  tie goes against the higher `ID`, so with one constant for all, a job can still lose forever.
- On a retry, add one to `Retries` and **keep `Job` the same**. The library can't tell if a retry is
  given a different `Job`, and the promise that no job loses forever then doesn't hold.

`Wait` and `WaitQueued` refuse a wait with the first of these that applies. A refusal names nobody and
changes nothing, so the transaction's earlier wait stays in force, with the work and mark that it had.
Don't let it block after a refusal, since a deadlock through that wait wouldn't be seen.

| Error | When the waiter |
|-|-|
| `ErrAlreadyAborted` | is a victim, and you haven't called `Finish` for it |
| `ErrWaitsOnItself` | is among its own holders, or those ahead of it |
| `ErrNoJob` | has a `Job` of 0, even if it names no holders |

## Passing in a queue
A deadlock that runs through a queue can often be broken with no abort. Tell `WaitQueued` who *holds*
the lock against the waiter, and who is only *ahead* of it with a conflicting request. It waits on
both, in place of its earlier wait of either kind. To try it, put this in place of `wait` and its three
calls in the first example.

```go
queue := func(waiter deadlock.Transaction, holders, ahead []deadlock.ID) {
	passes, aborts, err := breaker.WaitQueued(waiter, holders, ahead)
	if err != nil {
		log.Fatal(err)
	}
	for _, pass := range passes {
		fmt.Println(pass) // Grant pass.Passer its lock here, before any other call.
	}
	for _, abort := range aborts {
		fmt.Println(abort) // Roll abort.Victim back, and then call Finish for it.
	}
}

queue(deadlock.Transaction{ID: 2, Job: 2}, []deadlock.ID{1}, nil) // A writer waits on the report 1.
queue(deadlock.Transaction{ID: 3, Job: 3}, nil, []deadlock.ID{2}) // A reader queues behind it.
queue(deadlock.Transaction{ID: 1, Job: 1}, []deadlock.ID{3}, nil) // The report needs the reader's row.

// Output: let 3 pass to break 1 -> 3 -> 2 -> 1
```

**Report every lock that you grant to a waiter as the end of that wait, with `StopWaiting`,** even if
it's about to wait for another. Reporting again keeps its place in the queue. So without that call it
still counts as only ahead, and somebody could be let past it to a lock that it holds. A pass is the
one grant that needs no report.

- Anyone in both lists is a holder, and so is one that's named as ahead but has no wait on record.
- One that was ahead becomes a holder when it stops waiting, passes or is aborted. Those behind it
  needn't report again.
- A waiter *may pass* if it has no holder left, and nobody ahead of it has used up their patience, by
  being passed in `patience` earlier calls during their present wait. Several passes in one call count
  once. Reporting again keeps the count, and the end of the wait clears it. Work, retries, protection
  and `Background` make no difference. With a `patience` of 0, nobody passes.
- Of those that are in a loop and may pass, the one with the lowest `Job` does, and on a tie the lowest
  `ID`. That repeats until nobody in a loop may pass, and any loops that are left get aborts. A pass
  stands even if a later pass or abort would have broken its loop too.
- **Grant each passer its lock before any other call.** Its wait has ended, and all that were ahead of it
  now wait on it as a holder. They needn't report again, but one that does has to name it.
- `Wait` never returns a pass. All that it names are holders, though its waiter can be passed.

## Who is aborted
A [background](#background-work) transaction goes before an ordinary one, and of two of the same kind,
the one with less work. A tie goes against the one with fewer retries, then the higher `Job`, then the
higher `ID`. The first of a loop in this order is its *cheapest*.

A job that has been retried `patience` times, the number that you give `New`, is *protected*. It only
loses if everyone else in the loop is protected and older, whatever their work and kind. So the oldest
job loses at most `patience` times, and each job becomes the oldest in turn. Until it does, a job can
lose more often than that, to older ones, so
[a low patience isn't always kinder](#choosing-the-patience).

If one wait closes several loops, they're all broken, and nobody is named whose loop another abort
already breaks. If that takes several victims, the cheapest unprotected transaction that's in *all* of
the loops may go alone instead. It may be the waiter.

- If the victims are all background, it goes if it's background too, and has done no more work than
  they have together.
- Otherwise it goes if it has done no more work than the ordinary ones among them have together.

Some other *group* of victims could still be cheaper, and that isn't looked for.

## Choosing the patience
Run your busiest workload with a very high `patience`, see how often its unluckiest job usually loses,
and choose a little more than that. The examples' 3 suits the demo's 6 workers, but 100 need about 30.

**Too low** a value soon protects most of a crowd. Age then decides instead of work, and waits use up
their passes sooner, so there are more aborts, and the unluckiest job loses *more* often. **Too high**
a value leaves a job that's always the cheapest to lose that many times before it's protected, and lets
a wait be passed that often.

These are from the demo's bank with 100 workers. The first two columns are medians of ten or more runs,
with 5 jobs for each worker. The last is from five runs, in which the workers never stop.

| `patience` | Aborts | The unluckiest job's losses | One more job, which needs every lock and reports no work |
|-|-|-|-|
| 3 | 10,500 | 47 | lost 10 to 29 times, and took 3 s |
| 30 | 5,100 | 20 | lost 30 times, and took 4 s |
| 300 | 5,100 | 19 | lost 300 times, and took 39 s |

## Background work
Set `Background` on a transaction that nobody is waiting for, such as a report, in `Wait` or
`WaitQueued`. Any other is *ordinary*. With these two waits in the first example, the report loses though
it has done more work.

```go
wait(deadlock.Transaction{ID: 1, Job: 1, Work: 900, Background: true}, 2)
wait(deadlock.Transaction{ID: 2, Job: 2, Work: 1}, 1)

// Output: abort 1 to break 2 -> 1 -> 2
```

- Like `Work`, the mark comes from the latest report that was accepted, so set it in every one.
- How much work a background transaction has done never decides whether a wait aborts an ordinary one.
  It only decides which background ones go.
- **Protection outranks the mark,** or a report could lose forever. Once it has been retried `patience`
  times, it's treated like any other protected job, and a transfer can lose to it. With a `patience` of
  0 everyone is protected, so the mark does nothing.
- Passes still come before aborts, for either kind.

## What's proved, and what's tested
The rules for loops, passes, aborts and records below are proved of the Stet code, for any sequence of
calls.

### Loops
- No loop is left after any call. A victim's or a passer's wait counts as ended once it's named, so
  your own locks are only untangled when you've rolled back the victims and granted the passes.
- Every chain is a loop of waits that still stood after the call's earlier passes. It begins with the
  waiter, has its victim or passer in it, and names nobody twice.

### Passes
- `WaitQueued` returns exactly the passes that [the rules](#passing-in-a-queue) give, in that order. So
  a passer has no holder left, and wasn't queued behind another passer of the same call.
- No wait is passed in more than `patience` calls, and only a call that passes it counts toward that.
- `WaitQueued` aborts nobody for a loop that has a member who may pass. The rules for aborts below hold
  for the loops that its passes leave.

### Aborts
- Sparing any one victim would leave its loop standing. A different group could still be smaller or
  cheaper.
- One goes in place of several exactly when [the rule](#who-is-aborted) says so. Otherwise each victim
  is the cheapest in its chain.
- If an unprotected ordinary transaction is in all of a wait's loops, the aborts lose no more ordinary
  work than it has done. If an unprotected background one is, only background ones are aborted, and they
  lose no more work than it has done.
- Within one call, how much work the background transactions have done never changes which ordinary
  ones are aborted. It can change which background ones go, and so who loses a later deadlock.
- A protected job only loses to older protected jobs, with or without the background mark. Of two with
  the same `Job`, the lower `ID` counts as older.
- While a job's `Job` is lower than all the others, it never loses again once it has lost `patience`
  times, however many others come and go. This relies on you to keep its `Job` the same on each retry,
  and to count its losses in `Retries`.

### Records and errors
- A wait is refused exactly when the table of errors says so, and with the first that applies. So no
  wait is ever on record without a `Job`.
- Each call starts and ends waits, and turns those ahead into holders, only as described above. A
  refused one changes nothing.
- `Finish` leaves no record of the transaction, and `IsIdle` is true exactly when there's no record
  of anyone. So it's true once all that reported a wait have finished.
- Every call ends, and none panics, unless memory runs out.

### Where the proofs stop
The proofs are about the waits that you report, and can't tell whether those match your locks. After a
missed report, a pass can give out a lock that's held, or an abort can hit a transaction that isn't
stuck. The proofs stop at the Stet source, so they don't cover the generated library or cgo. They show
that a call ends, but not how soon. The rules about whole runs are in [proved.stet](proved.stet).

### What's only tested
- Speed is tested by comparing calls with recording their waits, or with aborting. Another test checks
  that the memory of ended waits is used again.
- The Go wrapper is tested, including calls from many goroutines at once, and what it does
  [when memory runs out](#when-memory-runs-out). Both in Stet and through Go, long runs at several values
  of `patience`, with and without marks, are compared with a model that lists all the loops.
- It isn't proved that every job commits in the end, and so that each becomes the oldest in turn. That
  depends on your locks too. The demo's test runs jobs that are always the cheapest in an endless crowd,
  as ordinary and as background work, and checks each abort against the limit on the oldest job's
  losses.

## Speed
A wait has two sides: the waits that lead to the waiter, and those that lead on from it, counting
indirect ones. If it closes no loop, a wait of either kind costs what recording it does, plus time in
proportion to the *smaller* side. One that names nobody new needs no search at all.

A wait that closes a loop takes time roughly in proportion to all the waits that lead on from the
waiter and the chains that it returns, however many victims or passers there are. A pass also begins a
wait for each one that it ends, so it takes up to about four times as long as an abort in the same
place. A chain isn't always the shortest loop through its victim or passer.

Four things can still be slow.
- A new wait is slow if *both* of its sides are large, even if it closes no loop. Each such wait
  searches again.
- A long queue is slow to record, since each writer names all that are ahead of it.
- A loop, even a short one, is slow to close if the waiter also leads on to many other waits.
- A long loop is slow to close if many of its members each have a crowd waiting on them. A crowd that
  waits on a short loop adds almost nothing.

| On one test machine | Time |
|-|-|
| A plain `Wait` and its `Finish` | 0.6 µs |
| Joining a queue of 2,000 writers, which is 2 million waits, while one other waits on the newcomer | 0.8 ms |
| The same, while another such queue waits on it | 15 ms |
| Recording a whole queue of 4,000 writers | 3 s |
| An abort or a pass in a loop of 3, with 200,000 waiting on one member | under 0.1 ms |
| An abort in a loop of 1,000, with 2,000 waiting on every member | 10 ms |
| Breaking a loop of 200,000 transactions | 0.1 s |
| Aborting 1,000 readers that are queued behind 1,000 writers | 0.3 s |
| Letting those readers pass instead, which begins a million waits | about 3 times that |

## When memory runs out
**You get `ErrLost`** if the system refuses a call memory, as it does under `RLIMIT_DATA`: for the waits,
for the answer, or for the answer's copy in Go. The breaker then drops all of its waits, and every later
call fails in the same way. Close it, and report the waits that still stand to a new one.

**The process can still die** if the system kills it rather than refuse, as at a container's limit, or
if Go itself runs out, which it can't survive. The library asks for room before it copies an answer, but
Go needs a little more than that, and your other goroutines may take it first.

**An answer is large** when one wait has many victims or passers, with long chains. Each has its own
chain, at 8 bytes an ID, which needn't be the shortest. The answer is held twice during the call. So
8,000 victims with chains of 8,000 need about 1 GB. On the test machine, they gave `ErrLost` at limits up
to 1,080 MB, a dead process at 1,092 MB, and the aborts from 1,104 MB.

## Working on the library
Run `stet prove --thorough` to check the proofs. Then `stet test --thorough --scripts` runs the Stet
tests, and the Go tests by way of the scripts in test/. Once the library is built, `go test ./...` in
hosts/go runs the Go tests alone, apart from those that need a gigabyte. [NOTES.md](NOTES.md) has the
rules that any change must keep.

Start reading at [deadlock.stet](deadlock.stet), which has the calls. A wait is recorded in waits.stet,
and search.stet finds out whether it closed a loop. If it did, passes.stet chooses the passes, and
victims.stet chooses the aborts by the rules in victim_rules.stet. The Go wrapper is
[deadlock.go](hosts/go/deadlock.go).
