package deadlock

// These tests have many goroutines report to one breaker at once.

import (
	"sync"
	"sync/atomic"
	"testing"
)

const ringSize = 16

// expectRingsBrokenOnce closes a ring again and again, with a goroutine for each member. Each round
// begins with prepare for every member. Then join has one wait on the next, and returns how many
// passes and aborts that got.
func expectRingsBrokenOnce(t *testing.T, b *Breaker, prepare func(id ID), join func(id, next ID) int) {
	for range 200 {
		for id := range ID(ringSize) {
			prepare(id)
		}
		var group sync.WaitGroup
		var found atomic.Int32
		for id := range ID(ringSize) {
			group.Add(1)
			go func() {
				defer group.Done()
				found.Add(int32(join(id, (id+1)%ringSize)))
			}()
		}
		group.Wait()
		if found.Load() != 1 {
			t.Fatalf("one ring was broken %d times", found.Load())
		}
		for id := range ID(ringSize) {
			must(t, b.Finish(id))
		}
	}
	expectIdle(t, b, true)
}

// Whichever goroutine happens to close the ring, it's broken at its cheapest member.
func TestConcurrentWaits(t *testing.T) {
	b := newBreaker(t)
	expectRingsBrokenOnce(t, b, func(ID) {}, func(id, next ID) int {
		aborts, err := b.Wait(Transaction{ID: id, Job: 1, Work: uint64(id)}, next)
		if err != nil || len(aborts) > 0 && (aborts[0].Victim != 0 || len(aborts[0].Chain) != ringSize) {
			t.Errorf("got %v, %v", aborts, err)
		}
		return len(aborts)
	})
}

// Everyone in the ring queues behind the next. Whichever goroutine closes it, the oldest passes.
func TestConcurrentQueuedWaits(t *testing.T) {
	b := newBreaker(t)

	// Only one that's waiting already can be ahead of another.
	startWaiting := func(id ID) { wait(t, b, Transaction{ID: id, Job: 1}) }
	expectRingsBrokenOnce(t, b, startWaiting, func(id, next ID) int {
		passes, aborts, err := b.WaitQueued(Transaction{ID: id, Job: uint64(ringSize - id)}, nil, []ID{next})
		if err != nil || aborts != nil || len(passes) > 0 && (passes[0].Passer != ringSize-1 || len(passes[0].Chain) != ringSize) {
			t.Errorf("got %v, %v, %v", passes, aborts, err)
		}
		return len(passes)
	})
}
