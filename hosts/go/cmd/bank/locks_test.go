package main

import (
	"fmt"
	"slices"
	"testing"
	"time"

	"deadlock"
)

// lockTest asks for locks one at a time, in an order that the test chooses.
type lockTest struct {
	*testing.T
	table *lockTable
	log   []fmt.Stringer
}

func newLockTest(t *testing.T, patience uint32) *lockTest {
	test := &lockTest{T: t}
	test.table = newLockTable(accounts, newBreaker(t, patience), func(pass deadlock.Pass) {
		test.log = append(test.log, pass)
	}, func(abort deadlock.Abort) {
		test.log = append(test.log, abort)
	})
	return test
}

func newBreaker(t *testing.T, patience uint32) *deadlock.Breaker {
	breaker, err := deadlock.New(patience)
	if err != nil {
		t.Fatal(err)
	}
	t.Cleanup(breaker.Close)
	return breaker
}

// ask returns once the request has joined its queue. The channel gets what acquire returns.
func (test *lockTest) ask(id deadlock.ID, work uint64, account int, want mode) chan error {
	answer := make(chan error, 1)
	go func() { answer <- test.table.acquire(deadlock.Transaction{ID: id, Job: 1, Work: work}, account, want) }()
	for isQueued := false; !isQueued; time.Sleep(time.Millisecond) {
		test.table.mu.Lock()
		isQueued = slices.Contains(test.table.queues[account], request{id, want})
		test.table.mu.Unlock()
	}
	return answer
}

func (test *lockTest) expect(answer chan error, want error) {
	test.Helper()
	select {
	case err := <-answer:
		if err != want {
			test.Fatalf("got %v, want %v", err, want)
		}
	case <-time.After(30 * time.Second):
		test.Fatalf("still waiting, want %v", want)
	}
}

func (test *lockTest) expectWaiting(answer chan error) {
	test.Helper()
	select {
	case err := <-answer:
		test.Fatalf("got %v, but it should still be waiting", err)
	case <-time.After(20 * time.Millisecond):
	}
}

func TestAReaderDoesNotOvertakeAWriter(t *testing.T) {
	test := newLockTest(t, patience)
	test.expect(test.ask(1, 0, 0, shared), nil)
	test.expect(test.ask(2, 0, 0, shared), nil)
	writer := test.ask(3, 0, 0, exclusive)
	reader := test.ask(4, 0, 0, shared)

	test.table.finish(1)
	test.expectWaiting(writer)
	test.expectWaiting(reader)
	test.table.finish(2)
	test.expect(writer, nil)
	test.expectWaiting(reader)
	test.table.finish(3)
	test.expect(reader, nil)
}

// 2 holds nothing, but 3 has to get past it to share account 0 with 1. That uses up 2's patience, so
// 4 can't do the same.
func TestADeadlockThroughTheQueueIsBroken(t *testing.T) {
	test := newLockTest(t, 1)
	test.expect(test.ask(1, 0, 0, shared), nil)
	test.expect(test.ask(3, 0, 1, exclusive), nil)
	second := test.ask(2, 0, 0, exclusive)
	third := test.ask(3, 1, 0, shared)
	first := test.ask(1, 1, 1, shared)

	test.expect(third, nil)
	test.expectWaiting(first)
	test.table.finish(3)
	test.expect(first, nil)
	test.expectWaiting(second)

	test.expect(test.ask(4, 0, 2, exclusive), nil)
	fourth := test.ask(4, 1, 0, shared)
	first = test.ask(1, 1, 2, shared)

	test.expect(second, errAborted)
	test.table.finish(2)
	test.expect(fourth, nil)
	test.table.finish(4)
	test.expect(first, nil)
	if got := fmt.Sprint(test.log); got != "[let 3 pass to break 1 -> 3 -> 2 -> 1 abort 2 to break 1 -> 4 -> 2 -> 1]" {
		t.Error(got)
	}
}

func TestAnUpgradePassesAWriterThatThenWaitsForIt(t *testing.T) {
	test := newLockTest(t, patience)
	test.expect(test.ask(1, 0, 0, shared), nil)
	writer := test.ask(2, 0, 0, exclusive)
	test.expect(test.ask(1, 1, 0, exclusive), nil)
	test.expectWaiting(writer)
	test.table.finish(1)
	test.expect(writer, nil)
	if got := fmt.Sprint(test.log); got != "[let 1 pass to break 1 -> 2 -> 1]" {
		t.Error(got)
	}
}

// 3 reported 2 as only ahead of it, and 2 has been granted the lock since.
func TestNobodyPassesOneThatWasGrantedTheLock(t *testing.T) {
	test := newLockTest(t, patience)
	test.expect(test.ask(1, 0, 0, shared), nil)
	test.expect(test.ask(3, 0, 1, exclusive), nil)
	second := test.ask(2, 0, 0, exclusive)
	third := test.ask(3, 1, 0, shared)
	test.table.finish(1)
	test.expect(second, nil)

	test.expect(test.ask(2, 0, 1, exclusive), errAborted)
	test.expectWaiting(third)
	test.table.finish(2)
	test.expect(third, nil)
}
