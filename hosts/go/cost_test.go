package deadlock

// These tests compare the cost of some calls with the cost of recording the waits around them, so
// that they don't depend on the machine's speed.

import (
	"math/rand/v2"
	"syscall"
	"testing"
	"time"
)

// cpuTime returns what f cost, without the time that a busy machine gave to other programs.
func cpuTime(t *testing.T, f func()) time.Duration {
	used := func() time.Duration {
		var usage syscall.Rusage
		must(t, syscall.Getrusage(syscall.RUSAGE_SELF, &usage))
		return time.Duration(usage.Utime.Nano() + usage.Stime.Nano())
	}
	start := used()
	f()
	return used() - start
}

func expectCost(t *testing.T, limit time.Duration, f func()) {
	t.Helper()
	cost := cpuTime(t, f)
	t.Logf("took %v, with a limit of %v", cost, limit)
	if cost > limit {
		t.FailNow()
	}
}

func idsFrom(first ID, count int) []ID {
	ids := make([]ID, count)
	for i := range ids {
		ids[i] = first + ID(i)
	}
	return ids
}

// reportQueue has each writer wait on all that are ahead of it, as README.md asks.
func reportQueue(t *testing.T, b *Breaker, writers []ID) {
	for i := 1; i < len(writers); i++ {
		expectAborts(t, wait(t, b, Transaction{ID: writers[i], Job: 1, Work: 9}, writers[:i]...), "[]")
	}
}

func TestAQueueMovesUpCheaply(t *testing.T) {
	b, queue := newBreaker(t), idsFrom(0, 2000)
	recording := cpuTime(t, func() { reportQueue(t, b, queue) })
	must(t, b.Finish(queue[0]))
	must(t, b.StopWaiting(queue[1]))
	expectCost(t, 10*recording, func() { reportQueue(t, b, queue[1:]) })
}

// A report that names no new holder can't close a loop, whatever else it changes, so its cost
// shouldn't depend on the others' waits.
func TestReportsThatAddNoWaitAreCheap(t *testing.T) {
	b, rng := newBreaker(t), rand.New(rand.NewPCG(1, 2))
	holders := make([][]ID, crowd)
	recording := cpuTime(t, func() {
		for id := 1; id < crowd; id++ {
			for range 1 + rng.IntN(6) {
				holders[id] = append(holders[id], ID(max(0, id-1-rng.IntN(9))))
			}
			wait(t, b, Transaction{ID: ID(id), Job: 1}, holders[id]...)
		}
	})

	expectCost(t, recording, func() {
		for range crowd / 100 {
			id := rng.IntN(crowd)

			// Some are dropped, some are repeated, and their order changes.
			var kept []ID
			for range rng.IntN(2*len(holders[id]) + 1) {
				kept = append(kept, holders[id][rng.IntN(len(holders[id]))])
			}
			holders[id] = kept
			waiter := Transaction{ID: ID(id), Job: 1, Work: rng.Uint64N(3), Retries: rng.Uint32N(5)}
			expectAborts(t, wait(t, b, waiter, kept...), "[]")
		}
	})
}

// Writers and then readers queue for a lock. Its holder is stuck, by way of 9000, behind one
// that now waits on all the readers.
func TestManyVictimsBehindOneQueueAreCheap(t *testing.T) {
	const holder, closer = 1, 0
	b, writers, readers := newBreaker(t), idsFrom(holder, 1000), idsFrom(5000, 2000)
	recording := cpuTime(t, func() {
		wait(t, b, Transaction{ID: 9000, Job: 1, Work: 9}, closer)
		wait(t, b, Transaction{ID: holder, Job: 1, Work: 9}, 9000)
		reportQueue(t, b, writers)
		for _, id := range readers {
			wait(t, b, Transaction{ID: id, Job: 1}, writers...)
		}
	})
	expectCost(t, 5*recording, func() {
		if aborts := wait(t, b, Transaction{ID: closer, Job: 1, Work: 9}, readers...); len(aborts) != len(readers) {
			t.Errorf("got %d aborts, want %d", len(aborts), len(readers))
		}
	})
}

// Each shape has wide and narrow layers that wait on the next, of which one has done the least work.
func TestBreakingLoopsCostsAboutAsMuchAsRecordingThem(t *testing.T) {
	rng := rand.New(rand.NewPCG(1, 2))
	for range 30 {
		b, next, first := newBreaker(t), []ID{0}, ID(1)
		recording := cpuTime(t, func() {
			for _, work := range rng.Perm(6) {
				layer := idsFrom(first, 10_000)
				if work > 0 && rng.IntN(2) == 0 {
					layer = layer[:1+rng.IntN(3)]
				}
				for i, id := range layer {
					holders := next
					if len(layer) == len(next) {
						holders = []ID{next[i], next[rng.IntN(len(next))]}
					}
					wait(t, b, Transaction{ID: id, Job: rng.Uint64(), Work: uint64(work)}, holders...)
				}
				next, first = layer, first+ID(len(layer))
			}
		})
		waiter := Transaction{ID: 0, Job: 1, Work: rng.Uint64N(8), Retries: rng.Uint32N(4)}
		expectCost(t, 20*recording, func() {
			if len(wait(t, b, waiter, next...)) == 0 {
				t.Error("no loop was found")
			}
		})
		b.Close()
	}
}

// tangle lists some waits, of which the last closes the loops. Jobs start again with each thousand
// IDs, so that passers come from all over it.
type tangle []struct {
	id             ID
	holders, ahead []ID
}

func (waits *tangle) add(id ID, holders, ahead []ID) {
	*waits = append(*waits, tangle{{id, holders, ahead}}...)
}

// costOfEach reports the waits, and returns what the last one cost for each pass or abort. Those with
// no holders have done no work, so they're aborted if it's a plain wait, and pass if it's a queued one.
func (waits tangle) costOfEach(t *testing.T, isQueued bool, want int) time.Duration {
	b := newBreaker(t)
	defer b.Close()
	for _, each := range waits[:len(waits)-1] {
		work := uint64(min(len(each.holders), 1)) << 40
		waitQueued(t, b, Transaction{ID: each.id, Job: 1 + uint64(each.id%1000), Work: work}, each.holders, each.ahead)
	}

	last := waits[len(waits)-1]
	waiter := Transaction{ID: last.id, Job: 1, Retries: 3}
	return cpuTime(t, func() {
		if !isQueued {
			if aborts := wait(t, b, waiter, last.holders...); len(aborts) != want {
				t.Fatalf("got %d aborts, want %d", len(aborts), want)
			}
		} else if passes, aborts := waitQueued(t, b, waiter, last.holders, nil); len(passes) != want || aborts != nil {
			t.Fatalf("got %d passes and %d aborts, want %d passes", len(passes), len(aborts), want)
		}
	}) / time.Duration(want)
}

// A pass begins as many waits as it ends, so it can cost a few times as much as an abort. Searching
// again for each one would cost hundreds of times as much.
func TestPassesCostAboutAsMuchAsAborts(t *testing.T) {
	readers, others := idsFrom(1000, 1000), idsFrom(10_000, 1000)
	for name, shape := range map[string]struct {
		passes int
		build  func(*tangle)
	}{
		"behind a long queue": {1000, func(waits *tangle) {
			for i, id := range others {
				waits.add(id, []ID{0}, others[:i])
			}
			for _, id := range readers {
				waits.add(id, nil, others)
			}
		}},
		"behind one writer, with a long way round": {1000, func(waits *tangle) {
			waits.add(100_000, []ID{0}, nil)
			for _, id := range idsFrom(100_001, crowd/4) {
				waits.add(id, []ID{id - 1}, nil)
			}
			waits.add(1, []ID{100_000 + crowd/4, 0}, nil)
			for _, id := range readers {
				waits.add(id, nil, []ID{1})
			}
		}},
		"in two layers that take turns": {1999, func(waits *tangle) {
			waits.add(1, []ID{0}, nil)
			for _, id := range others {
				waits.add(id, nil, []ID{1})
			}
			middle := idsFrom(20_000, 100)
			for _, id := range middle {
				waits.add(id, others, nil)
			}
			for _, id := range readers {
				waits.add(id, nil, middle)
			}
		}},
		"with a long line that the first pass frees": {1000, func(waits *tangle) {
			waits.add(99_999, []ID{0}, nil)
			for _, id := range idsFrom(100_000, crowd/4) {
				waits.add(id, nil, []ID{id - 1})
			}
			waits.add(1, []ID{0}, nil)
			waits.add(readers[0], nil, []ID{99_999 + crowd/4})
			for _, id := range readers[1:] {
				waits.add(id, nil, []ID{1})
			}
		}},
	} {
		t.Run(name, func(t *testing.T) {
			var waits tangle
			shape.build(&waits)
			waits.add(0, readers, nil)
			aborting, passing := waits.costOfEach(t, false, 1000), waits.costOfEach(t, true, shape.passes)
			t.Logf("a pass took %v, and an abort %v", passing, aborting)
			if passing > 12*aborting {
				t.Fail()
			}
		})
	}
}
