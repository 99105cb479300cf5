package main

import (
	"fmt"
	"slices"
	"testing"
	"time"

	"deadlock"
)

// lockTest asks for locks one at a time, in an order that the test chooses.
type lockTest struct {
	*testing.T
	table  *lockTable
	aborts []deadlock.Abort
}

func newLockTest(t *testing.T) *lockTest {
	test := &lockTest{T: t}
	test.table = newLockTable(accounts, newBreaker(t, patience), func(abort deadlock.Abort) {
		test.aborts = append(test.aborts, abort)
	})
	return test
}

func newBreaker(t *testing.T, patience uint32) *deadlock.Breaker {
	breaker, err := deadlock.New(patience)
	if err != nil {
		t.Fatal(err)
	}
	t.Cleanup(breaker.Close)
	return breaker
}

// ask returns once the request has joined its queue. The channel gets what acquire returns.
func (test *lockTest) ask(id deadlock.ID, work uint64, account int, want mode) chan error {
	answer := make(chan error, 1)
	go func() { answer <- test.table.acquire(deadlock.Transaction{ID: id, Job: 1, Work: work}, account, want) }()
	for isQueued := false; !isQueued; time.Sleep(time.Millisecond) {
		test.table.mu.Lock()
		isQueued = slices.Contains(test.table.queues[account], request{id, want})
		test.table.mu.Unlock()
	}
	return answer
}

func (test *lockTest) expect(answer chan error, want error) {
	test.Helper()
	select {
	case err := <-answer:
		if err != want {
			test.Fatalf("got %v, want %v", err, want)
		}
	case <-time.After(30 * time.Second):
		test.Fatalf("still waiting, want %v", want)
	}
}

func (test *lockTest) expectWaiting(answer chan error) {
	test.Helper()
	select {
	case err := <-answer:
		test.Fatalf("got %v, but it should still be waiting", err)
	case <-time.After(20 * time.Millisecond):
	}
}

func TestAReaderDoesNotOvertakeAWriter(t *testing.T) {
	test := newLockTest(t)
	test.expect(test.ask(1, 0, 0, shared), nil)
	test.expect(test.ask(2, 0, 0, shared), nil)
	writer := test.ask(3, 0, 0, exclusive)
	reader := test.ask(4, 0, 0, shared)

	test.table.finish(1)
	test.expectWaiting(writer)
	test.expectWaiting(reader)
	test.table.finish(2)
	test.expect(writer, nil)
	test.expectWaiting(reader)
	test.table.finish(3)
	test.expect(reader, nil)
}

// 2 holds nothing, but 3 can't get past it to share account 0 with 1.
func TestADeadlockThroughTheQueueIsBroken(t *testing.T) {
	test := newLockTest(t)
	test.expect(test.ask(1, 0, 0, shared), nil)
	test.expect(test.ask(3, 0, 1, exclusive), nil)
	second := test.ask(2, 0, 0, exclusive)
	third := test.ask(3, 1, 0, shared)
	first := test.ask(1, 1, 1, shared)

	test.expect(second, errAborted)
	test.table.finish(2)
	test.expect(third, nil)
	test.table.finish(3)
	test.expect(first, nil)
	if got := fmt.Sprint(test.aborts); got != "[abort 2 to break 1 -> 3 -> 2 -> 1]" {
		t.Error(got)
	}
}
