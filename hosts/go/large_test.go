//go:build large

package deadlock

// These tests take about a gigabyte each. test/large.sh runs them, without the race detector.

import "testing"

func TestLargeQueueIsCheapToJoin(t *testing.T) {
	writers := idsFrom(2, 4000)
	expectCheapToJoin(t, writers, func(b *Breaker, at int) {
		tangle{{writers[at], []ID{1}, writers[:at]}}.record(t, b)
	}, func(b *Breaker) {
		passes, aborts := waitQueued(t, b, job(1), []ID{4001 + follower}, nil)
		if passes != nil || len(aborts) != 1 || aborts[0].Victim != 4001+follower {
			t.Fatalf("got %v and %v", passes, aborts)
		}
	})
}
