package deadlock

// These tests compare the cost of some calls with the cost of recording the waits around them, so
// that they don't depend on the machine's speed.

import (
	"syscall"
	"testing"
	"time"
)

// cpuTime returns what f cost, without the time that a busy machine gave to other programs.
func cpuTime(t *testing.T, f func()) time.Duration {
	used := func() time.Duration {
		var usage syscall.Rusage
		must(t, syscall.Getrusage(syscall.RUSAGE_SELF, &usage))
		return time.Duration(usage.Utime.Nano() + usage.Stime.Nano())
	}
	start := used()
	f()
	return used() - start
}

func expectCost(t *testing.T, limit time.Duration, f func()) {
	t.Helper()
	cost := cpuTime(t, f)
	t.Logf("took %v, with a limit of %v", cost, limit)
	if cost > limit {
		t.FailNow()
	}
}

func idsFrom(first ID, count int) []ID {
	ids := make([]ID, count)
	for i := range ids {
		ids[i] = first + ID(i)
	}
	return ids
}

// reportQueue has each writer wait on all that are ahead of it, as README.md asks.
func reportQueue(t *testing.T, b *Breaker, writers []ID) {
	for i := 1; i < len(writers); i++ {
		expectAborts(t, wait(t, b, Transaction{ID: writers[i], Work: 9}, writers[:i]...), "[]")
	}
}

func TestAQueueMovesUpCheaply(t *testing.T) {
	b, queue := newBreaker(t), idsFrom(0, 2000)
	recording := cpuTime(t, func() { reportQueue(t, b, queue) })
	must(t, b.Finish(queue[0]))
	must(t, b.StopWaiting(queue[1]))
	expectCost(t, 10*recording, func() { reportQueue(t, b, queue[1:]) })
}
