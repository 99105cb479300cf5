package main

import (
	"slices"
	"testing"

	"deadlock"
)

// A missed deadlock would hang this test, and the audits check that no money is lost on the way.
func TestEveryJobCommits(t *testing.T) {
	breaker := newBreaker(t, patience)
	var b *bank
	aborts := 0
	b = newBank(breaker, func(abort deadlock.Abort) {
		aborts++
		if !slices.Contains(abort.Chain, abort.Victim) {
			t.Errorf("%v: the victim is a bystander", abort)
		}
		for i, id := range abort.Chain {
			next := abort.Chain[(i+1)%len(abort.Chain)]
			if b.locks.victims[id] || !isStuckBehind(b.locks, id, next) {
				t.Errorf("%v: %d is rolling back, or doesn't wait on %d", abort, id, next)
			}
		}
	})
	mostRetries := b.run(12, 50)
	t.Logf("%d aborts, and at most %d for one job", aborts, mostRetries)

	if aborts == 0 {
		t.Error("the workload never deadlocked")
	}
	if err := b.audit(&deadlock.Transaction{Job: 1}, []int{0, 1, 2, 3, 4}); err != nil {
		t.Error(err)
	}
	if idle, err := breaker.IsIdle(); !idle || err != nil {
		t.Errorf("IsIdle() = %v, %v", idle, err)
	}
}

func isStuckBehind(table *lockTable, waiter, holder deadlock.ID) bool {
	for _, queue := range table.queues {
		for i, behind := range queue {
			for _, ahead := range queue[:i] {
				if behind.id == waiter && ahead.id == holder && (behind.mode != shared || ahead.mode != shared) {
					return true
				}
			}
		}
	}
	return false
}
