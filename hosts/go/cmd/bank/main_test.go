package main

import (
	"fmt"
	"slices"
	"testing"

	"deadlock"
)

// A missed deadlock would hang this test, and the audits check that no money is lost on the way.
func TestEveryJobCommits(t *testing.T) {
	breaker := newBreaker(t, patience)
	var b *bank
	checkChain := func(line fmt.Stringer, chosen deadlock.ID, chain []deadlock.ID) {
		if !slices.Contains(chain, chosen) {
			t.Errorf("%v: %d is a bystander", line, chosen)
		}
		for i, id := range chain {
			next := chain[(i+1)%len(chain)]
			if b.locks.victims[id] || !isStuckBehind(b.locks, id, next) {
				t.Errorf("%v: %d is rolling back, or doesn't wait on %d", line, id, next)
			}
		}
	}
	passes, aborts := 0, 0
	b = newBank(breaker, func(pass deadlock.Pass) {
		passes++
		checkChain(pass, pass.Passer, pass.Chain)
		passer := b.locks.pending[pass.Passer]
		if holders, _ := b.locks.blockers(passer.account, passer.request); len(holders) > 0 {
			t.Errorf("%v: the lock is held by %v", pass, holders)
		}
	}, func(abort deadlock.Abort) {
		aborts++
		checkChain(abort, abort.Victim, abort.Chain)
	})
	mostRetries := b.run(12, 50)
	t.Logf("%d passes and %d aborts, and at most %d for one job", passes, aborts, mostRetries)

	if passes == 0 || aborts == 0 {
		t.Error("the workload should need both passes and aborts")
	}
	if err := b.audit(&deadlock.Transaction{Job: 1}, []int{0, 1, 2, 3, 4}); err != nil {
		t.Error(err)
	}
	if idle, err := breaker.IsIdle(); !idle || err != nil {
		t.Errorf("IsIdle() = %v, %v", idle, err)
	}
}

func isStuckBehind(table *lockTable, waiter, holder deadlock.ID) bool {
	for _, queue := range table.queues {
		for i, behind := range queue {
			for _, ahead := range queue[:i] {
				if behind.id == waiter && ahead.id == holder && (behind.mode != shared || ahead.mode != shared) {
					return true
				}
			}
		}
	}
	return false
}
