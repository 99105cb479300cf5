package deadlock

// These tests are about what those outside a deadlock add to the cost of breaking it.

import (
	"fmt"
	"testing"
)

// Even one look at each of the crowd takes about a hundredth of what recording them did.
func TestACrowdBehindThePasserDoesNotSlowItDown(t *testing.T) {
	share := func(isQueued bool, want string) float64 {
		b := newBreaker(t)
		defer b.Close()
		recording := cpuTime(t, func() {
			tangle{{2, []ID{1}, nil}, {3, nil, []ID{2}}}.record(t, b)
			for _, id := range idsFrom(10, crowd) {
				wait(t, b, job(id), 3)
			}
		})

		var passes []Pass
		var aborts []Abort
		breaking := cpuTime(t, func() {
			if isQueued {
				passes, aborts = waitQueued(t, b, job(1), []ID{3}, nil)
			} else {
				aborts = wait(t, b, job(1), 3)
			}
		})
		if got := fmt.Sprint(passes, aborts); got != want {
			t.Fatalf("got %s, want %s", got, want)
		}
		t.Logf("%s took %v, and recording %v", want, breaking, recording)
		return float64(breaking) / float64(recording)
	}

	for isQueued, want := range map[bool]string{
		false: "[] [abort 3 to break 1 -> 3 -> 2 -> 1]",
		true:  "[let 3 pass to break 1 -> 3 -> 2 -> 1] []",
	} {
		if min(share(isQueued, want), share(isQueued, want), share(isQueued, want)) > 0.01 {
			t.Fail()
		}
	}
}
