//go:build !race

package deadlock

// These helpers time calls for cost_test.go, and draw the waits that it times.

import (
	"math/rand/v2"
	"slices"
	"syscall"
	"testing"
	"time"
)

// cpuTime returns what f cost, without the time that a busy machine gave to other programs.
func cpuTime(t *testing.T, f func()) time.Duration {
	used := func() time.Duration {
		var usage syscall.Rusage
		must(t, syscall.Getrusage(syscall.RUSAGE_SELF, &usage))
		return time.Duration(usage.Utime.Nano() + usage.Stime.Nano())
	}
	start := used()
	f()
	return used() - start
}

// leastTime returns the cheapest of a few runs of f, for one that's too short to time just once.
func leastTime(t *testing.T, f func()) time.Duration {
	return min(cpuTime(t, f), cpuTime(t, f), cpuTime(t, f))
}

func expectCost(t *testing.T, limit time.Duration, f func()) {
	t.Helper()
	cost := cpuTime(t, f)
	t.Logf("took %v, with a limit of %v", cost, limit)
	if cost > limit {
		t.FailNow()
	}
}

// tangle lists some waits, of which the last closes the loops. Jobs start again with each thousand
// IDs, so that passers come from all over it.
type tangle []struct {
	id             ID
	holders, ahead []ID
}

func (waits *tangle) add(id ID, holders, ahead []ID) {
	*waits = append(*waits, tangle{{id, holders, ahead}}...)
}

// record reports waits that close no loop.
func (waits tangle) record(t *testing.T, b *Breaker) {
	for _, each := range waits {
		if passes, aborts := waitQueued(t, b, transaction(each.id), each.holders, each.ahead); passes != nil || aborts != nil {
			t.Fatalf("got %v and %v", passes, aborts)
		}
	}
}

// costOfEach reports the waits, and returns what the last one cost for each pass or abort. Those with
// no holders have done no work, so they're aborted if it's a plain wait, and pass if it's a queued one.
func (waits tangle) costOfEach(t *testing.T, isQueued bool, want int) time.Duration {
	b := newBreaker(t)
	defer b.Close()
	for _, each := range waits[:len(waits)-1] {
		work := uint64(min(len(each.holders), 1)) << 40
		waitQueued(t, b, Transaction{ID: each.id, Job: 1 + uint64(each.id%1000), Work: work}, each.holders, each.ahead)
	}

	last := waits[len(waits)-1]
	waiter := Transaction{ID: last.id, Job: 1, Retries: 3}
	return cpuTime(t, func() {
		if !isQueued {
			if aborts := wait(t, b, waiter, last.holders...); len(aborts) != want {
				t.Fatalf("got %d aborts, want %d", len(aborts), want)
			}
		} else if passes, aborts := waitQueued(t, b, waiter, last.holders, nil); len(passes) != want || aborts != nil {
			t.Fatalf("got %d passes and %d aborts, want %d passes", len(passes), len(aborts), want)
		}
	}) / time.Duration(want)
}

type shape int

const (
	asFan shape = iota
	asLine
	asTree
	asBraid
	asQueue
	shapes
)

// links returns those of the earlier IDs that the next one is joined to.
func (s shape) links(rng *rand.Rand, earlier []ID) []ID {
	switch s {
	case asFan:
		return earlier[:1]
	case asLine:
		return earlier[len(earlier)-1:]
	case asTree:
		return []ID{earlier[rng.IntN(len(earlier))]}
	case asBraid:
		return earlier[max(0, len(earlier)-3):]
	}
	return earlier
}

// side describes about size waits with no loop, which form a line of stem waits and then a shape. They
// all lead on from root if isForward, and otherwise they all lead to it.
type side struct {
	root       ID
	isForward  bool
	isQueued   bool
	size, stem int
	shape      shape
}

// draw returns those waits, among IDs from first on.
func (s side) draw(rng *rand.Rand, first ID) tangle {
	ids, named := []ID{s.root}, map[ID][]ID{}
	for id, size := first, s.size; size > 0; id++ {
		nearer := s.shape.links(rng, ids[min(s.stem, len(ids)-1):])
		for _, other := range nearer {
			if s.isForward {
				named[other] = append(named[other], id)
			} else {
				named[id] = append(named[id], other)
			}
		}
		ids, size = append(ids, id), size-len(nearer)
	}

	// Each reports before those that wait on it, so that recording them takes no search.
	if s.isForward {
		slices.Reverse(ids)
	}
	var waits tangle
	for _, id := range ids {
		if s.isQueued {
			waits.add(id, nil, named[id])
		} else if named[id] != nil {
			waits.add(id, named[id], nil)
		}
	}
	return waits
}
