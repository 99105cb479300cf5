package deadlock

// These tests are about what a wait costs when it closes no loop.

import (
	"math/rand/v2"
	"slices"
	"testing"
	"time"
)

// A transaction's follower has its ID plus this.
const follower = 10_000_000

func job(id ID) Transaction { return Transaction{ID: id, Job: uint64(id)} }

// expectCheapToJoin has each of ids join a pile-up, first with its follower reporting just after it,
// and then just before. Each pile-up is then given to closeLoop.
func expectCheapToJoin(t *testing.T, ids []ID, join func(b *Breaker, at int), closeLoop func(*Breaker)) {
	cost := func(isFollowed bool) time.Duration {
		b := newBreaker(t)
		defer b.Close()
		joining := cpuTime(t, func() {
			for at, id := range ids {
				if !isFollowed {
					join(b, at)
				}
				expectAborts(t, wait(t, b, job(id+follower), id), "[]")
				if isFollowed {
					join(b, at)
				}
			}
		})
		closeLoop(b)
		return joining
	}
	alone, followed := cost(false), cost(true)
	t.Logf("joining took %v with a follower, and %v with none", followed, alone)
	if followed > 5*alone {
		t.Fail()
	}
}

func TestALongLineIsCheapToJoin(t *testing.T) {
	line := idsFrom(2, 20_000)
	expectCheapToJoin(t, line, func(b *Breaker, at int) {
		expectAborts(t, wait(t, b, job(line[at]), line[at]-1), "[]")
	}, func(b *Breaker) {
		chain := append(slices.Clone(line), 1)
		slices.Reverse(chain)
		expectAborts(t, wait(t, b, job(1), 20_001), "["+Abort{Victim: 20_001, Chain: chain}.String()+"]")
	})
}

func TestAShortWaitIsCheapForOneThatACrowdWaitsOn(t *testing.T) {
	waitOften := func(waiters int) func() {
		b := newBreaker(t)
		for _, id := range idsFrom(10, waiters) {
			wait(t, b, job(id), 1)
		}
		wait(t, b, job(2), 3)
		return func() {
			for range 20_000 {
				expectAborts(t, wait(t, b, job(1), 2), "[]")
				must(t, b.StopWaiting(1))
			}
		}
	}
	expectCost(t, 5*cpuTime(t, waitOften(1)), waitOften(crowd))
}

type shape int

const (
	asFan shape = iota
	asLine
	asTree
	asBraid
	asQueue
	shapes
)

// links returns those of the earlier IDs that the next one is joined to.
func (s shape) links(rng *rand.Rand, earlier []ID) []ID {
	switch s {
	case asFan:
		return earlier[:1]
	case asLine:
		return earlier[len(earlier)-1:]
	case asTree:
		return []ID{earlier[rng.IntN(len(earlier))]}
	case asBraid:
		return earlier[max(0, len(earlier)-3):]
	}
	return earlier
}

// side describes about size waits with no loop, which form a line of stem waits and then a shape. They
// all lead on from root if isForward, and otherwise they all lead to it.
type side struct {
	root       ID
	isForward  bool
	isQueued   bool
	size, stem int
	shape      shape
}

// draw returns those waits, among IDs from first on.
func (s side) draw(rng *rand.Rand, first ID) tangle {
	ids, named := []ID{s.root}, map[ID][]ID{}
	for id, size := first, s.size; size > 0; id++ {
		nearer := s.shape.links(rng, ids[min(s.stem, len(ids)-1):])
		for _, other := range nearer {
			if s.isForward {
				named[other] = append(named[other], id)
			} else {
				named[id] = append(named[id], other)
			}
		}
		ids, size = append(ids, id), size-len(nearer)
	}

	// Each reports before those that wait on it, so that recording them takes no search.
	if s.isForward {
		slices.Reverse(ids)
	}
	var waits tangle
	for _, id := range ids {
		if s.isQueued {
			waits.add(id, nil, named[id])
		} else if named[id] != nil {
			waits.add(id, named[id], nil)
		}
	}
	return waits
}

// record reports waits that close no loop.
func (waits tangle) record(t *testing.T, b *Breaker) {
	for _, each := range waits {
		if passes, aborts := waitQueued(t, b, job(each.id), each.holders, each.ahead); passes != nil || aborts != nil {
			t.Fatalf("got %v and %v", passes, aborts)
		}
	}
}

// leastTime returns the cheapest of a few runs of f, for one that's too short to time just once.
func leastTime(t *testing.T, f func()) time.Duration {
	return min(cpuTime(t, f), cpuTime(t, f), cpuTime(t, f))
}

// 1 waits on 2. Whatever leads to 1 and on from 2, that costs about what recording the smaller side does.
func TestAWaitWithNoLoopCostsOnlyItsSmallerSide(t *testing.T) {
	rng := rand.New(rand.NewPCG(1, 2))
	anySide := func(root ID, size int) side {
		return side{
			root: root, isForward: root == 2, isQueued: rng.IntN(2) == 0,
			size: size, stem: rng.IntN(3), shape: shape(rng.IntN(int(shapes))),
		}
	}
	for range 80 {
		few, root := rng.IntN(1<<rng.IntN(9)+1), ID(1+rng.IntN(2))
		smaller, larger := anySide(root, few).draw(rng, 100), anySide(3-root, 20_000).draw(rng, 1000)

		rounds := 2000 / (few + 10)
		recording := cpuTime(t, func() {
			for range rounds {
				b := newBreaker(t)
				wait(t, b, job(3), 4)
				smaller.record(t, b)
				b.Close()
			}
		})

		b, isQueued := newBreaker(t), rng.IntN(2) == 0
		smaller.record(t, b)
		larger.record(t, b)
		waiting := leastTime(t, func() {
			for range rounds {
				if isQueued {
					tangle{{1, nil, []ID{2}}}.record(t, b)
				} else {
					expectAborts(t, wait(t, b, job(1), 2), "[]")
				}
				must(t, b.StopWaiting(1))
			}
		})
		b.Close()
		if waiting > 5*recording {
			t.Errorf("with %d waits on the smaller side, waiting took %v and recording %v", few, waiting, recording)
		}
	}
}
