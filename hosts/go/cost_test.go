package deadlock

// These tests compare the cost of some calls with the cost of recording the waits around them, so
// that they don't depend on the machine's speed.

import (
	"math/rand/v2"
	"syscall"
	"testing"
	"time"
)

// cpuTime returns what f cost, without the time that a busy machine gave to other programs.
func cpuTime(t *testing.T, f func()) time.Duration {
	used := func() time.Duration {
		var usage syscall.Rusage
		must(t, syscall.Getrusage(syscall.RUSAGE_SELF, &usage))
		return time.Duration(usage.Utime.Nano() + usage.Stime.Nano())
	}
	start := used()
	f()
	return used() - start
}

func expectCost(t *testing.T, limit time.Duration, f func()) {
	t.Helper()
	cost := cpuTime(t, f)
	t.Logf("took %v, with a limit of %v", cost, limit)
	if cost > limit {
		t.FailNow()
	}
}

func idsFrom(first ID, count int) []ID {
	ids := make([]ID, count)
	for i := range ids {
		ids[i] = first + ID(i)
	}
	return ids
}

// reportQueue has each writer wait on all that are ahead of it, as README.md asks.
func reportQueue(t *testing.T, b *Breaker, writers []ID) {
	for i := 1; i < len(writers); i++ {
		expectAborts(t, wait(t, b, Transaction{ID: writers[i], Job: 1, Work: 9}, writers[:i]...), "[]")
	}
}

func TestAQueueMovesUpCheaply(t *testing.T) {
	b, queue := newBreaker(t), idsFrom(0, 2000)
	recording := cpuTime(t, func() { reportQueue(t, b, queue) })
	must(t, b.Finish(queue[0]))
	must(t, b.StopWaiting(queue[1]))
	expectCost(t, 10*recording, func() { reportQueue(t, b, queue[1:]) })
}

// A report that names no new holder can't close a loop, whatever else it changes, so its cost
// shouldn't depend on the others' waits.
func TestReportsThatAddNoWaitAreCheap(t *testing.T) {
	b, rng := newBreaker(t), rand.New(rand.NewPCG(1, 2))
	holders := make([][]ID, crowd)
	recording := cpuTime(t, func() {
		for id := 1; id < crowd; id++ {
			for range 1 + rng.IntN(6) {
				holders[id] = append(holders[id], ID(max(0, id-1-rng.IntN(9))))
			}
			wait(t, b, Transaction{ID: ID(id), Job: 1}, holders[id]...)
		}
	})

	expectCost(t, recording, func() {
		for range crowd / 100 {
			id := rng.IntN(crowd)

			// Some are dropped, some are repeated, and their order changes.
			var kept []ID
			for range rng.IntN(2*len(holders[id]) + 1) {
				kept = append(kept, holders[id][rng.IntN(len(holders[id]))])
			}
			holders[id] = kept
			waiter := Transaction{ID: ID(id), Job: 1, Work: rng.Uint64N(3), Retries: rng.Uint32N(5)}
			expectAborts(t, wait(t, b, waiter, kept...), "[]")
		}
	})
}

// Writers and then readers queue for a lock. Its holder is stuck, by way of 9000, behind one
// that now waits on all the readers.
func TestManyVictimsBehindOneQueueAreCheap(t *testing.T) {
	const holder, closer = 1, 0
	b, writers, readers := newBreaker(t), idsFrom(holder, 1000), idsFrom(5000, 2000)
	recording := cpuTime(t, func() {
		wait(t, b, Transaction{ID: 9000, Job: 1, Work: 9}, closer)
		wait(t, b, Transaction{ID: holder, Job: 1, Work: 9}, 9000)
		reportQueue(t, b, writers)
		for _, id := range readers {
			wait(t, b, Transaction{ID: id, Job: 1}, writers...)
		}
	})
	expectCost(t, 5*recording, func() {
		if aborts := wait(t, b, Transaction{ID: closer, Job: 1, Work: 9}, readers...); len(aborts) != len(readers) {
			t.Errorf("got %d aborts, want %d", len(aborts), len(readers))
		}
	})
}

// Each shape has wide and narrow layers that wait on the next, of which one has done the least work.
func TestBreakingLoopsCostsAboutAsMuchAsRecordingThem(t *testing.T) {
	rng := rand.New(rand.NewPCG(1, 2))
	for range 30 {
		b, next, first := newBreaker(t), []ID{0}, ID(1)
		recording := cpuTime(t, func() {
			for _, work := range rng.Perm(6) {
				layer := idsFrom(first, 10_000)
				if work > 0 && rng.IntN(2) == 0 {
					layer = layer[:1+rng.IntN(3)]
				}
				for i, id := range layer {
					holders := next
					if len(layer) == len(next) {
						holders = []ID{next[i], next[rng.IntN(len(next))]}
					}
					wait(t, b, Transaction{ID: id, Job: rng.Uint64(), Work: uint64(work)}, holders...)
				}
				next, first = layer, first+ID(len(layer))
			}
		})
		waiter := Transaction{ID: 0, Job: 1, Work: rng.Uint64N(8), Retries: rng.Uint32N(4)}
		expectCost(t, 20*recording, func() {
			if len(wait(t, b, waiter, next...)) == 0 {
				t.Error("no loop was found")
			}
		})
		b.Close()
	}
}
