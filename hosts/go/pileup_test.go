package deadlock

// These tests are about what a wait costs when it closes no loop.

import (
	"slices"
	"testing"
	"time"
)

// A transaction's follower has its ID plus this.
const follower = 10_000_000

func job(id ID) Transaction { return Transaction{ID: id, Job: uint64(id)} }

// expectCheapToJoin has each of ids join a pile-up, first with its follower reporting just after it,
// and then just before. Each pile-up is then given to closeLoop.
func expectCheapToJoin(t *testing.T, ids []ID, join func(b *Breaker, at int), closeLoop func(*Breaker)) {
	cost := func(isFollowed bool) time.Duration {
		b := newBreaker(t)
		defer b.Close()
		joining := cpuTime(t, func() {
			for at, id := range ids {
				if !isFollowed {
					join(b, at)
				}
				expectAborts(t, wait(t, b, job(id+follower), id), "[]")
				if isFollowed {
					join(b, at)
				}
			}
		})
		closeLoop(b)
		return joining
	}
	alone, followed := cost(false), cost(true)
	t.Logf("joining took %v with a follower, and %v with none", followed, alone)
	if followed > 5*alone {
		t.Fail()
	}
}

func TestALongLineIsCheapToJoin(t *testing.T) {
	line := idsFrom(2, 20_000)
	expectCheapToJoin(t, line, func(b *Breaker, at int) {
		expectAborts(t, wait(t, b, job(line[at]), line[at]-1), "[]")
	}, func(b *Breaker) {
		chain := append(slices.Clone(line), 1)
		slices.Reverse(chain)
		expectAborts(t, wait(t, b, job(1), 20_001), "["+Abort{Victim: 20_001, Chain: chain}.String()+"]")
	})
}

func TestAShortWaitIsCheapForOneThatACrowdWaitsOn(t *testing.T) {
	waitOften := func(waiters int) func() {
		b := newBreaker(t)
		for _, id := range idsFrom(10, waiters) {
			wait(t, b, job(id), 1)
		}
		wait(t, b, job(2), 3)
		return func() {
			for range 20_000 {
				expectAborts(t, wait(t, b, job(1), 2), "[]")
				must(t, b.StopWaiting(1))
			}
		}
	}
	expectCost(t, 5*cpuTime(t, waitOften(1)), waitOften(crowd))
}
