package deadlock

// These tests are about what those outside a deadlock add to the cost of breaking it.

import (
	"fmt"
	"math/rand/v2"
	"testing"
	"time"
)

// Even one look at each of the crowd takes about a hundredth of what recording them did.
func TestACrowdBehindThePasserDoesNotSlowItDown(t *testing.T) {
	share := func(isQueued bool, want string) float64 {
		b := newBreaker(t)
		defer b.Close()
		recording := cpuTime(t, func() {
			tangle{{2, []ID{1}, nil}, {3, nil, []ID{2}}}.record(t, b)
			for _, id := range idsFrom(10, crowd) {
				wait(t, b, job(id), 3)
			}
		})

		var passes []Pass
		var aborts []Abort
		breaking := cpuTime(t, func() {
			if isQueued {
				passes, aborts = waitQueued(t, b, job(1), []ID{3}, nil)
			} else {
				aborts = wait(t, b, job(1), 3)
			}
		})
		if got := fmt.Sprint(passes, aborts); got != want {
			t.Fatalf("got %s, want %s", got, want)
		}
		t.Logf("%s took %v, and recording %v", want, breaking, recording)
		return float64(breaking) / float64(recording)
	}

	for isQueued, want := range map[bool]string{
		false: "[] [abort 3 to break 1 -> 3 -> 2 -> 1]",
		true:  "[let 3 pass to break 1 -> 3 -> 2 -> 1] []",
	} {
		if min(share(isQueued, want), share(isQueued, want), share(isQueued, want)) > 0.01 {
			t.Fail()
		}
	}
}

// among returns the loop 1 -> 4 -> 3 -> 2 -> 1, in which 3 may pass, with bystanders at one member.
func among(rng *rand.Rand, bystanders side) tangle {
	loop := tangle{{2, []ID{1}, nil}, {3, nil, []ID{2}}, {4, []ID{3}, nil}, {1, []ID{4}, nil}}

	// A member has just one report, so it leads on to the bystanders by way of 9.
	for i := range loop {
		if member := &loop[i]; bystanders.isForward && member.id == bystanders.root {
			bystanders.root = 9
			if member.holders == nil {
				member.ahead = append(member.ahead, 9)
			} else {
				member.holders = append(member.holders, 9)
			}
		}
	}
	return append(bystanders.draw(rng, 100), loop...)
}

func TestAPassCostsAboutAsMuchAsAnAbortAmongAnyBystanders(t *testing.T) {
	// A call that ignores the bystanders is too short to time more closely than this.
	const noise = 50 * time.Microsecond

	rng := rand.New(rand.NewPCG(1, 2))
	for shape := range shapes {
		for _, member := range idsFrom(1, 4) {
			for kind := range 4 {
				bystanders := side{root: member, isForward: kind < 2, isQueued: kind%2 == 0, size: 10_000, shape: shape}
				waits, aborting, passing := among(rng, bystanders), time.Hour, time.Hour
				for range 3 {
					aborting = min(aborting, waits.costOfEach(t, false, 1))
					passing = min(passing, waits.costOfEach(t, true, 1))
				}
				if passing > 4*aborting+noise {
					t.Errorf("among %+v, the pass took %v and the abort %v", bystanders, passing, aborting)
				}
			}
		}
	}
}
