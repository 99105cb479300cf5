package deadlock

import (
	"errors"
	"math"
	"testing"
)

// In each case the field that's named is what saves transaction 2, which would lose a tie.
func TestEveryFieldArrives(t *testing.T) {
	for name, pair := range map[string][2]Transaction{
		"work":       {{ID: 1, Job: 1, Work: math.MaxUint64 - 1}, {ID: 2, Job: 1, Work: math.MaxUint64}},
		"retries":    {{ID: 1, Job: 1, Work: 9}, {ID: 2, Job: 1, Retries: 3}},
		"job":        {{ID: 1, Job: 1 << 40}, {ID: 2, Job: 1}},
		"background": {{ID: 1, Job: 1, Work: 9, Background: true}, {ID: 2, Job: 1}},
	} {
		t.Run(name, func(t *testing.T) {
			b := newBreaker(t)
			expectAborts(t, wait(t, b, pair[0], 2), "[]")
			expectAborts(t, wait(t, b, pair[1], 1), "[abort 1 to break 2 -> 1 -> 2]")
		})
	}
}

func TestSeveralLoops(t *testing.T) {
	b := newBreaker(t)
	wait(t, b, Transaction{ID: 0, Job: 1, Work: 1}, 3)
	wait(t, b, Transaction{ID: math.MaxUint64, Job: 1, Work: 2}, 3)
	expectAborts(t, wait(t, b, Transaction{ID: 3, Job: 1, Work: 50}, 0, math.MaxUint64),
		"[abort 18446744073709551615 to break 3 -> 18446744073709551615 -> 3 abort 0 to break 3 -> 0 -> 3]")
}

func TestWaitsEnd(t *testing.T) {
	b := newBreaker(t)
	wait(t, b, Transaction{ID: 1, Job: 1}, 2)
	must(t, b.StopWaiting(1))
	expectAborts(t, wait(t, b, Transaction{ID: 2, Job: 1}, 1), "[]")
	expectAborts(t, wait(t, b, Transaction{ID: 2, Job: 1}), "[]")
	expectAborts(t, wait(t, b, Transaction{ID: 1, Job: 1}, 2), "[]")
	expectIdle(t, b, false)
	must(t, b.Finish(1))
	must(t, b.Finish(2))
	expectIdle(t, b, true)
}

func TestErrors(t *testing.T) {
	b := newBreaker(t)
	wait(t, b, Transaction{ID: 1, Job: 1}, 2)
	wait(t, b, Transaction{ID: 2, Job: 1}, 1)
	if _, err := b.Wait(Transaction{ID: 2, Job: 1}, 1); !errors.Is(err, ErrAlreadyAborted) {
		t.Errorf("a victim's wait: %v", err)
	}
	if _, err := b.Wait(Transaction{ID: 1, Job: 1}, 1); !errors.Is(err, ErrWaitsOnItself) {
		t.Errorf("a wait on oneself: %v", err)
	}
	b.Close()
	if err := b.Finish(1); !errors.Is(err, ErrClosed) {
		t.Errorf("a call after Close: %v", err)
	}
}

func TestABreakerSharesNothingWithItsCallerOrAnotherBreaker(t *testing.T) {
	first, second, holders := newBreaker(t), newBreaker(t), []ID{2}
	expectAborts(t, wait(t, first, Transaction{ID: 1, Job: 1}, holders...), "[]")
	holders[0] = 7
	expectAborts(t, wait(t, second, Transaction{ID: 2, Job: 2}, 1), "[]")
	earlier := wait(t, first, Transaction{ID: 2, Job: 2}, 1)
	expectAborts(t, earlier, "[abort 2 to break 2 -> 1 -> 2]")

	must(t, first.Finish(2))
	expectAborts(t, wait(t, first, Transaction{ID: 5, Job: 5}, 1), "[]")
	expectAborts(t, wait(t, first, Transaction{ID: 1, Job: 1}, 5), "[abort 5 to break 1 -> 5 -> 1]")
	first.Close()
	expectAborts(t, earlier, "[abort 2 to break 2 -> 1 -> 2]")
}

func TestEveryCallFailsOnABreakerThatIsNotOpen(t *testing.T) {
	closed := newBreaker(t)
	wait(t, closed, Transaction{ID: 2, Job: 2}, 1)
	closed.Close()
	for name, b := range map[string]*Breaker{"closed": closed, "not from New": {}} {
		t.Run(name, func(t *testing.T) {
			expectClosed := func() {
				for _, waiter := range []Transaction{{ID: 1, Job: 1}, {ID: 1}} {
					if aborts, err := b.Wait(waiter, 2); err != ErrClosed || aborts != nil {
						t.Errorf("Wait(%+v) = %v, %v", waiter, aborts, err)
					}
					passes, aborts, err := b.WaitQueued(waiter, nil, []ID{2})
					if err != ErrClosed || passes != nil || aborts != nil {
						t.Errorf("WaitQueued(%+v) = %v, %v, %v", waiter, passes, aborts, err)
					}
				}
				if stopping, finishing := b.StopWaiting(1), b.Finish(1); stopping != ErrClosed || finishing != ErrClosed {
					t.Errorf("StopWaiting() = %v, and Finish() = %v", stopping, finishing)
				}
				if idle, err := b.IsIdle(); idle || err != ErrClosed {
					t.Errorf("IsIdle() = %v, %v", idle, err)
				}
			}
			expectClosed()
			b.Close()
			expectClosed()
		})
	}
}
