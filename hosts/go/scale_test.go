package deadlock

// These tests check the answers to very large deadlocks. cost_test.go has the limits on time.

import (
	"testing"
	"time"
)

type counts struct{ passes, aborts int }

// closeLoops reports the last wait of a large deadlock, which is a queued one if any should pass. It
// checks how many passes and aborts that gets, and then finishes everyone.
func closeLoops(t *testing.T, b *Breaker, want counts, waiter Transaction, holders ...ID) []Abort {
	start := time.Now()
	passes, aborts := waitEitherWay(t, b, want.passes > 0, waiter, holders)
	t.Logf("the last wait took %v, with %d MB held", time.Since(start), b.state.heap.size>>20)
	if got := (counts{len(passes), len(aborts)}); got != want {
		t.Fatalf("got %+v, want %+v", got, want)
	}
	for id := range ID(crowd + 1) {
		must(t, b.Finish(id))
	}
	expectIdle(t, b, true)
	return aborts
}

func TestLongLoop(t *testing.T) {
	for name, work := range map[string]func(ID) uint64{
		"rising work":  func(id ID) uint64 { return uint64(id) },
		"falling work": func(id ID) uint64 { return uint64(crowd - id) },
	} {
		t.Run(name, func(t *testing.T) {
			b := newBreaker(t)
			for id := ID(1); id <= crowd; id++ {
				wait(t, b, Transaction{ID: id, Job: 1, Work: work(id)}, id-1)
			}
			abort := closeLoops(t, b, counts{aborts: 1}, Transaction{ID: 0, Job: 1, Work: crowd}, crowd)[0]
			if len(abort.Chain) != crowd+1 || work(abort.Victim) > 1 {
				t.Fatalf("aborted %d, with a chain of %d", abort.Victim, len(abort.Chain))
			}
		})
	}
}

func TestManyLoopsAtOnce(t *testing.T) {
	b := newBreaker(t)
	var readers []ID
	for id := ID(1); id <= crowd; id++ {
		wait(t, b, Transaction{ID: id, Job: 1, Work: 1}, 0)
		readers = append(readers, id)
	}
	closeLoops(t, b, counts{aborts: crowd}, Transaction{ID: 0, Job: 1, Retries: 3}, readers...)
}

// Half are transfers. The waiter has done more work than they have together, and far less than the reports.
func TestManyLoopsOfBothKinds(t *testing.T) {
	b, readers := newBreaker(t), idsFrom(1, crowd)
	for i := 0; i < crowd; i += 2 {
		wait(t, b, Transaction{ID: readers[i], Job: 1, Work: 1}, 0)
		wait(t, b, Transaction{ID: readers[i+1], Job: 1, Work: 1 << 63, Background: true}, 0)
	}
	closeLoops(t, b, counts{aborts: crowd}, Transaction{ID: 0, Job: 1, Work: crowd/2 + 1}, readers...)
}

// Each waits on all that came before it, so there are too many loops to list.
func TestDenseQueue(t *testing.T) {
	b := newBreaker(t)
	ahead := []ID{0}
	for id := ID(1); id <= 1000; id++ {
		wait(t, b, Transaction{ID: id, Job: 1, Work: 1}, ahead...)
		ahead = append(ahead, id)
	}
	closeLoops(t, b, counts{aborts: 1000}, Transaction{ID: 0, Job: 1, Retries: 3}, ahead[1:]...)
}

func TestManyPassesAtOnce(t *testing.T) {
	b, readers := newBreaker(t), idsFrom(2, crowd-1)
	wait(t, b, Transaction{ID: 1, Job: 1}, 0)
	for _, id := range readers {
		waitQueued(t, b, Transaction{ID: id, Job: 1}, nil, []ID{1})
	}
	closeLoops(t, b, counts{passes: len(readers)}, Transaction{ID: 0, Job: 1}, readers...)
}
