//go:build !race

package deadlock

// These tests compare the cost of some calls with the cost of others, such as recording the waits around
// them, so that they don't depend on the machine's speed.
//
// Each uses one goroutine, so the race detector would only slow them down, and this file isn't built
// with it. test/hosts.sh runs every test in this file without it.

import (
	"fmt"
	"math/rand/v2"
	"slices"
	"testing"
	"time"
)

// What a wait costs when it closes no loop.

func BenchmarkWaitAndFinish(t *testing.B) {
	b := newBreaker(t)
	for id := range ID(t.N) {
		wait(t, b, Transaction{ID: id + 1, Job: 1}, id)
		must(t, b.Finish(id+1))
	}
}

// reportQueue has each writer wait on all that are ahead of it, as README.md asks.
func reportQueue(t *testing.T, b *Breaker, writers []ID) {
	for i := 1; i < len(writers); i++ {
		expectAborts(t, wait(t, b, Transaction{ID: writers[i], Job: 1, Work: 9}, writers[:i]...), "[]")
	}
}

func TestAQueueMovesUpCheaply(t *testing.T) {
	b, queue := newBreaker(t), idsFrom(0, 2000)
	recording := cpuTime(t, func() { reportQueue(t, b, queue) })
	must(t, b.Finish(queue[0]))
	must(t, b.StopWaiting(queue[1]))
	expectCost(t, 10*recording, func() { reportQueue(t, b, queue[1:]) })
}

// A report that names no new holder can't close a loop, whatever else it changes, so its cost
// shouldn't depend on the others' waits.
func TestReportsThatAddNoWaitAreCheap(t *testing.T) {
	b, rng := newBreaker(t), rand.New(rand.NewPCG(1, 2))
	holders := make([][]ID, crowd)
	recording := cpuTime(t, func() {
		for id := 1; id < crowd; id++ {
			for range 1 + rng.IntN(6) {
				holders[id] = append(holders[id], ID(max(0, id-1-rng.IntN(9))))
			}
			wait(t, b, Transaction{ID: ID(id), Job: 1}, holders[id]...)
		}
	})

	expectCost(t, recording, func() {
		for range crowd / 100 {
			id := rng.IntN(crowd)

			// Some are dropped, some are repeated, and their order changes.
			var kept []ID
			for range rng.IntN(2*len(holders[id]) + 1) {
				kept = append(kept, holders[id][rng.IntN(len(holders[id]))])
			}
			holders[id] = kept
			waiter := Transaction{ID: ID(id), Job: 1, Work: rng.Uint64N(3), Retries: rng.Uint32N(5)}
			expectAborts(t, wait(t, b, waiter, kept...), "[]")
		}
	})
}

// A transaction's follower has its ID plus this.
const follower = 10_000_000

// expectCheapToJoin has each of ids join a pile-up, first with its follower reporting just after it,
// and then just before. Each pile-up is then given to closeLoop.
func expectCheapToJoin(t *testing.T, ids []ID, join func(b *Breaker, at int), closeLoop func(*Breaker)) {
	cost := func(isFollowed bool) time.Duration {
		b := newBreaker(t)
		defer b.Close()
		joining := cpuTime(t, func() {
			for at, id := range ids {
				if !isFollowed {
					join(b, at)
				}
				expectAborts(t, wait(t, b, transaction(id+follower), id), "[]")
				if isFollowed {
					join(b, at)
				}
			}
		})
		closeLoop(b)
		return joining
	}
	alone, followed := cost(false), cost(true)
	t.Logf("joining took %v with a follower, and %v with none", followed, alone)
	if followed > 5*alone {
		t.Fail()
	}
}

func TestALongLineIsCheapToJoin(t *testing.T) {
	line := idsFrom(2, 20_000)
	expectCheapToJoin(t, line, func(b *Breaker, at int) {
		expectAborts(t, wait(t, b, transaction(line[at]), line[at]-1), "[]")
	}, func(b *Breaker) {
		chain := append(slices.Clone(line), 1)
		slices.Reverse(chain)
		expectAborts(t, wait(t, b, transaction(1), 20_001), "["+Abort{Victim: 20_001, Chain: chain}.String()+"]")
	})
}

func TestLargeQueueIsCheapToJoin(t *testing.T) {
	skipUnlessLarge(t)
	writers := idsFrom(2, 4000)
	expectCheapToJoin(t, writers, func(b *Breaker, at int) {
		tangle{{writers[at], []ID{1}, writers[:at]}}.record(t, b)
	}, func(b *Breaker) {
		passes, aborts := waitQueued(t, b, transaction(1), []ID{4001 + follower}, nil)
		if passes != nil || len(aborts) != 1 || aborts[0].Victim != 4001+follower {
			t.Fatalf("got %v and %v", passes, aborts)
		}
	})
}

func TestAShortWaitIsCheapForOneThatACrowdWaitsOn(t *testing.T) {
	waitOften := func(waiters int) func() {
		b := newBreaker(t)
		for _, id := range idsFrom(10, waiters) {
			wait(t, b, transaction(id), 1)
		}
		wait(t, b, transaction(2), 3)
		return func() {
			for range 20_000 {
				expectAborts(t, wait(t, b, transaction(1), 2), "[]")
				must(t, b.StopWaiting(1))
			}
		}
	}
	expectCost(t, 5*cpuTime(t, waitOften(1)), waitOften(crowd))
}

// 1 waits on 2. Whatever leads to 1 and on from 2, that costs about what recording the smaller side does.
func TestAWaitWithNoLoopCostsOnlyItsSmallerSide(t *testing.T) {
	rng := rand.New(rand.NewPCG(1, 2))
	anySide := func(root ID, size int) side {
		return side{
			root: root, isForward: root == 2, isQueued: rng.IntN(2) == 0,
			size: size, stem: rng.IntN(3), shape: shape(rng.IntN(int(shapes))),
		}
	}
	for range 80 {
		few, root := rng.IntN(1<<rng.IntN(9)+1), ID(1+rng.IntN(2))
		smaller, larger := anySide(root, few).draw(rng, 100), anySide(3-root, 20_000).draw(rng, 1000)

		rounds := 2000 / (few + 10)
		recording := cpuTime(t, func() {
			for range rounds {
				b := newBreaker(t)
				wait(t, b, transaction(3), 4)
				smaller.record(t, b)
				b.Close()
			}
		})

		b, isQueued := newBreaker(t), rng.IntN(2) == 0
		smaller.record(t, b)
		larger.record(t, b)
		waiting := leastTime(t, func() {
			for range rounds {
				if isQueued {
					tangle{{1, nil, []ID{2}}}.record(t, b)
				} else {
					expectAborts(t, wait(t, b, transaction(1), 2), "[]")
				}
				must(t, b.StopWaiting(1))
			}
		})
		b.Close()
		if waiting > 5*recording {
			t.Errorf("with %d waits on the smaller side, waiting took %v and recording %v", few, waiting, recording)
		}
	}
}

// What it costs to break loops.

// Writers and then readers queue for a lock. Its holder is stuck, by way of 9000, behind one
// that now waits on all the readers.
func TestManyVictimsBehindOneQueueAreCheap(t *testing.T) {
	const holder, closer = 1, 0
	b, writers, readers := newBreaker(t), idsFrom(holder, 1000), idsFrom(5000, 2000)
	recording := cpuTime(t, func() {
		wait(t, b, Transaction{ID: 9000, Job: 1, Work: 9}, closer)
		wait(t, b, Transaction{ID: holder, Job: 1, Work: 9}, 9000)
		reportQueue(t, b, writers)
		for _, id := range readers {
			wait(t, b, Transaction{ID: id, Job: 1}, writers...)
		}
	})
	expectCost(t, 5*recording, func() {
		if aborts := wait(t, b, Transaction{ID: closer, Job: 1, Work: 9}, readers...); len(aborts) != len(readers) {
			t.Errorf("got %d aborts, want %d", len(aborts), len(readers))
		}
	})
}

// Each shape has wide and narrow layers that wait on the next, of which one has done the least work.
func TestBreakingLoopsCostsAboutAsMuchAsRecordingThem(t *testing.T) {
	rng := rand.New(rand.NewPCG(1, 2))
	for range 30 {
		b, next, first := newBreaker(t), []ID{0}, ID(1)
		recording := cpuTime(t, func() {
			for _, work := range rng.Perm(6) {
				layer := idsFrom(first, 10_000)
				if work > 0 && rng.IntN(2) == 0 {
					layer = layer[:1+rng.IntN(3)]
				}
				for i, id := range layer {
					holders := next
					if len(layer) == len(next) {
						holders = []ID{next[i], next[rng.IntN(len(next))]}
					}
					wait(t, b, Transaction{ID: id, Job: rng.Uint64(), Work: uint64(work)}, holders...)
				}
				next, first = layer, first+ID(len(layer))
			}
		})
		waiter := Transaction{ID: 0, Job: 1, Work: rng.Uint64N(8), Retries: rng.Uint32N(4)}
		expectCost(t, 20*recording, func() {
			if len(wait(t, b, waiter, next...)) == 0 {
				t.Error("no loop was found")
			}
		})
		b.Close()
	}
}

// A pass begins as many waits as it ends, so it can cost a few times as much as an abort. Searching
// again for each one would cost hundreds of times as much.
func TestPassesCostAboutAsMuchAsAborts(t *testing.T) {
	readers, others := idsFrom(1000, 1000), idsFrom(10_000, 1000)
	for name, shape := range map[string]struct {
		passes int
		build  func(*tangle)
	}{
		"behind a long queue": {1000, func(waits *tangle) {
			for i, id := range others {
				waits.add(id, []ID{0}, others[:i])
			}
			for _, id := range readers {
				waits.add(id, nil, others)
			}
		}},
		"behind one writer, with a long way round": {1000, func(waits *tangle) {
			waits.add(100_000, []ID{0}, nil)
			for _, id := range idsFrom(100_001, crowd/4) {
				waits.add(id, []ID{id - 1}, nil)
			}
			waits.add(1, []ID{100_000 + crowd/4, 0}, nil)
			for _, id := range readers {
				waits.add(id, nil, []ID{1})
			}
		}},
		"in two layers that take turns": {1999, func(waits *tangle) {
			waits.add(1, []ID{0}, nil)
			for _, id := range others {
				waits.add(id, nil, []ID{1})
			}
			middle := idsFrom(20_000, 100)
			for _, id := range middle {
				waits.add(id, others, nil)
			}
			for _, id := range readers {
				waits.add(id, nil, middle)
			}
		}},
		"with a long line that the first pass frees": {1000, func(waits *tangle) {
			waits.add(99_999, []ID{0}, nil)
			for _, id := range idsFrom(100_000, crowd/4) {
				waits.add(id, nil, []ID{id - 1})
			}
			waits.add(1, []ID{0}, nil)
			waits.add(readers[0], nil, []ID{99_999 + crowd/4})
			for _, id := range readers[1:] {
				waits.add(id, nil, []ID{1})
			}
		}},
	} {
		t.Run(name, func(t *testing.T) {
			var waits tangle
			shape.build(&waits)
			waits.add(0, readers, nil)
			aborting, passing := waits.costOfEach(t, false, 1000), waits.costOfEach(t, true, shape.passes)
			t.Logf("a pass took %v, and an abort %v", passing, aborting)
			if passing > 12*aborting {
				t.Fail()
			}
		})
	}
}

// What those outside a deadlock add to the cost of breaking it.

// Even one look at each of the crowd takes about a hundredth of what recording them did.
func TestACrowdBehindThePasserDoesNotSlowItDown(t *testing.T) {
	share := func(isQueued bool, want string) float64 {
		b := newBreaker(t)
		defer b.Close()
		recording := cpuTime(t, func() {
			tangle{{2, []ID{1}, nil}, {3, nil, []ID{2}}}.record(t, b)
			for _, id := range idsFrom(10, crowd) {
				wait(t, b, transaction(id), 3)
			}
		})

		var passes []Pass
		var aborts []Abort
		breaking := cpuTime(t, func() {
			passes, aborts = waitEitherWay(t, b, isQueued, transaction(1), []ID{3})
		})
		if got := fmt.Sprint(passes, aborts); got != want {
			t.Fatalf("got %s, want %s", got, want)
		}
		t.Logf("%s took %v, and recording %v", want, breaking, recording)
		return float64(breaking) / float64(recording)
	}

	for isQueued, want := range map[bool]string{
		false: "[] [abort 3 to break 1 -> 3 -> 2 -> 1]",
		true:  "[let 3 pass to break 1 -> 3 -> 2 -> 1] []",
	} {
		if min(share(isQueued, want), share(isQueued, want), share(isQueued, want)) > 0.01 {
			t.Fail()
		}
	}
}

// among returns the loop 1 -> 4 -> 3 -> 2 -> 1, in which 3 may pass, with bystanders at one member.
func among(rng *rand.Rand, bystanders side) tangle {
	loop := tangle{{2, []ID{1}, nil}, {3, nil, []ID{2}}, {4, []ID{3}, nil}, {1, []ID{4}, nil}}

	// A member has just one report, so it leads on to the bystanders by way of 9.
	for i := range loop {
		if member := &loop[i]; bystanders.isForward && member.id == bystanders.root {
			bystanders.root = 9
			if member.holders == nil {
				member.ahead = append(member.ahead, 9)
			} else {
				member.holders = append(member.holders, 9)
			}
		}
	}
	return append(bystanders.draw(rng, 100), loop...)
}

func TestAPassCostsAboutAsMuchAsAnAbortAmongAnyBystanders(t *testing.T) {
	// A call that ignores the bystanders is too short to time more closely than this.
	const noise = 50 * time.Microsecond

	rng := rand.New(rand.NewPCG(1, 2))
	for shape := range shapes {
		for _, member := range idsFrom(1, 4) {
			for kind := range 4 {
				bystanders := side{root: member, isForward: kind < 2, isQueued: kind%2 == 0, size: 10_000, shape: shape}
				waits, aborting, passing := among(rng, bystanders), time.Hour, time.Hour
				for range 3 {
					aborting = min(aborting, waits.costOfEach(t, false, 1))
					passing = min(passing, waits.costOfEach(t, true, 1))
				}
				if passing > 4*aborting+noise {
					t.Errorf("among %+v, the pass took %v and the abort %v", bystanders, passing, aborting)
				}
			}
		}
	}
}
