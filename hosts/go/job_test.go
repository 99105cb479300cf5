package deadlock

import (
	"errors"
	"fmt"
	"testing"
)

func expectRefusal(t *testing.T, b *Breaker, want error, waiter Transaction, holders ...ID) {
	t.Helper()
	if aborts, err := b.Wait(waiter, holders...); !errors.Is(err, want) || len(aborts) > 0 {
		t.Fatalf("Wait(%+v, %v) = %v, %v, want the error %v", waiter, holders, aborts, err, want)
	}
}

func TestAWaitWithNoJobIsRefused(t *testing.T) {
	b := newBreaker(t)
	expectRefusal(t, b, ErrNoJob, Transaction{ID: 1, Work: 5}, 2)
	expectRefusal(t, b, ErrNoJob, Transaction{ID: 1, Work: 5, Retries: 3}, 2)
	expectRefusal(t, b, ErrNoJob, Transaction{ID: 1, Work: 5})
	expectIdle(t, b, true)
	if got := ErrNoJob.Error(); got != "deadlock: Job must be set, and kept the same on a retry" {
		t.Errorf("the message is %q", got)
	}
}

func TestAWaitWithNoJobClosesNoLoopAndOtherRefusalsComeFirst(t *testing.T) {
	b := newBreaker(t)
	expectAborts(t, wait(t, b, Transaction{ID: 1, Job: 1, Work: 40}, 2), "[]")
	expectRefusal(t, b, ErrNoJob, Transaction{ID: 2, Work: 90}, 1)
	expectAborts(t, wait(t, b, Transaction{ID: 2, Job: 2, Work: 90}, 1), "[abort 1 to break 2 -> 1 -> 2]")

	expectRefusal(t, b, ErrAlreadyAborted, Transaction{ID: 1}, 1)
	expectRefusal(t, b, ErrWaitsOnItself, Transaction{ID: 5}, 5)
}

func TestAWaitWithNoJobLeavesTheEarlierWaitAndItsWork(t *testing.T) {
	b := newBreaker(t)
	expectAborts(t, wait(t, b, Transaction{ID: 1, Job: 1, Work: 40}, 2), "[]")
	expectRefusal(t, b, ErrNoJob, Transaction{ID: 1, Work: 500}, 3)
	expectAborts(t, wait(t, b, Transaction{ID: 3, Job: 3, Work: 1}, 1), "[]")
	expectAborts(t, wait(t, b, Transaction{ID: 2, Job: 2, Work: 90}, 1), "[abort 1 to break 2 -> 1 -> 2]")
}

func TestAnIDOfZeroAndAJobWhoseLowBitsAreZeroAreAccepted(t *testing.T) {
	b := newBreaker(t)
	expectAborts(t, wait(t, b, Transaction{ID: 0, Job: 1, Work: 1, Retries: 3}, 7), "[]")
	expectAborts(t, wait(t, b, Transaction{ID: 7, Job: 1 << 32, Work: 1000, Retries: 3}, 0),
		"[abort 7 to break 7 -> 0 -> 7]")
}

func TestATieWithinOneJobGoesAgainstTheHigherID(t *testing.T) {
	b := newBreaker(t)
	expectAborts(t, wait(t, b, Transaction{ID: 9, Job: 4, Work: 5}, 8), "[]")
	expectAborts(t, wait(t, b, Transaction{ID: 8, Job: 4, Work: 5}, 9), "[abort 9 to break 8 -> 9 -> 8]")
}

// playRound deadlocks a costly job that has lost every round so far with a cheap, protected
// newcomer. Both have new IDs. It returns the aborts, and the error of each wait.
func playRound(t *testing.T, b *Breaker, round, unluckyJob, rivalJob uint64) ([]Abort, [2]error) {
	rival := Transaction{ID: ID(2 * round), Job: rivalJob, Work: 1, Retries: 3}
	unlucky := Transaction{ID: rival.ID + 1, Job: unluckyJob, Work: 10_000, Retries: uint32(round - 1)}
	first, rivalErr := b.Wait(rival, unlucky.ID)
	second, unluckyErr := b.Wait(unlucky, rival.ID)
	must(t, b.Finish(rival.ID))
	must(t, b.Finish(unlucky.ID))
	return append(first, second...), [2]error{rivalErr, unluckyErr}
}

func TestAForgottenJobCannotMakeAJobLoseForever(t *testing.T) {
	for name, unluckyJob := range map[string]uint64{"all forget": 0, "only the rivals forget": 1} {
		t.Run(name, func(t *testing.T) {
			b, losses := newBreaker(t), 0
			for round := uint64(1); round <= 1000; round++ {
				aborts, _ := playRound(t, b, round, unluckyJob, 0)
				if len(aborts) > 0 && aborts[0].Victim == ID(2*round+1) {
					losses++
				}
			}
			if losses > 3 {
				t.Errorf("the oldest job lost %d of 1000 rounds, with a patience of 3", losses)
			}
		})
	}
}

func TestAServiceThatForgetsJobIsToldAtItsFirstWait(t *testing.T) {
	aborts, errs := playRound(t, newBreaker(t), 1, 0, 0)
	if len(aborts) > 0 || errs != [2]error{ErrNoJob, ErrNoJob} {
		t.Fatalf("got %v, with the errors %v", aborts, errs)
	}
}

func TestWithAJobTheUnluckyOneWinsOnceItIsProtected(t *testing.T) {
	b := newBreaker(t)
	for i, victim := range []ID{3, 5, 7, 8} {
		round := uint64(i + 1)
		aborts, errs := playRound(t, b, round, 1, 2*round)
		must(t, errors.Join(errs[:]...))
		expectAborts(t, aborts, fmt.Sprintf("[abort %d to break %d -> %d -> %[2]d]", victim, 2*round+1, 2*round))
	}
}
