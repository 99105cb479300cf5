package main

import (
	"slices"
	"testing"

	"deadlock"
)

// A missed deadlock would hang this test, and the audits check that no money is lost on the way.
func TestEveryJobCommits(t *testing.T) {
	breaker, err := deadlock.New(patience)
	if err != nil {
		t.Fatal(err)
	}
	defer breaker.Close()

	var b *bank
	aborts := 0
	b = newBank(breaker, func(abort deadlock.Abort) {
		aborts++
		if !slices.Contains(abort.Chain, abort.Victim) {
			t.Errorf("%v: the victim is a bystander", abort)
		}
		for _, id := range abort.Chain {
			if b.locks.victims[id] || !holdsALock(b.locks, id) {
				t.Errorf("%v: %d is rolling back, or holds no lock", abort, id)
			}
		}
	})
	mostRetries := b.run(12, 50)
	t.Logf("%d aborts, and at most %d for one job", aborts, mostRetries)

	if aborts == 0 {
		t.Error("the workload never deadlocked")
	}
	if err := b.audit(&deadlock.Transaction{}, []int{0, 1, 2, 3, 4}); err != nil {
		t.Error(err)
	}
	if idle, err := breaker.IsIdle(); !idle || err != nil {
		t.Errorf("IsIdle() = %v, %v", idle, err)
	}
}

func holdsALock(table *lockTable, id deadlock.ID) bool {
	for _, holders := range table.held {
		if _, ok := holders[id]; ok {
			return true
		}
	}
	return false
}
