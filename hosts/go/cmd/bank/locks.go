package main

import (
	"errors"
	"log"
	"slices"
	"sync"

	"deadlock"
)

var errAborted = errors.New("aborted to break a deadlock")

type mode int

const (
	shared mode = iota
	exclusive
)

type request struct {
	id   deadlock.ID
	mode mode
}

// lockTable is the part of a database service that talks to the breaker. Every report is made
// under mu, so the breaker hears of changes in the order that they happen.
//
// Each lock is granted in the order that it was asked for. The breaker only decides who is aborted,
// so without a queue, newcomers could keep taking a lock from under the job that it had spared.
type lockTable struct {
	breaker *deadlock.Breaker
	onAbort func(deadlock.Abort) // Called under mu.

	mu      sync.Mutex
	changed *sync.Cond
	queues  [][]request // For each account, those that hold its lock and then those that wait.
	victims map[deadlock.ID]bool
}

func newLockTable(accounts int, breaker *deadlock.Breaker, onAbort func(deadlock.Abort)) *lockTable {
	table := &lockTable{
		breaker: breaker,
		onAbort: onAbort,
		queues:  make([][]request, accounts),
		victims: map[deadlock.ID]bool{},
	}
	table.changed = sync.NewCond(&table.mu)
	return table
}

// acquire waits until tx has the lock, or has been chosen to abort.
func (table *lockTable) acquire(tx deadlock.Transaction, account int, want mode) error {
	table.mu.Lock()
	defer table.mu.Unlock()
	mine := request{tx.ID, want}
	table.queues[account] = append(table.queues[account], mine)
	for isReported := false; !table.victims[tx.ID]; isReported = true {
		blockers := table.blockers(account, mine)
		if len(blockers) == 0 {
			must(table.breaker.StopWaiting(tx.ID))
			return nil
		}

		// One report is enough here. Nobody can join the queue ahead of tx, and a blocker only
		// leaves it by finishing, which the breaker hears of.
		if isReported {
			table.changed.Wait()
			continue
		}
		aborts, err := table.breaker.Wait(tx, blockers...)
		must(err)
		for _, abort := range aborts {
			table.onAbort(abort)
			table.victims[abort.Victim] = true
			table.changed.Broadcast()
		}
	}
	return errAborted
}

// blockers returns the transactions that stand between a request and its lock. Those that are only
// queued ahead of it count too, or a deadlock that runs through the queue would be missed.
func (table *lockTable) blockers(account int, mine request) []deadlock.ID {
	queue := table.queues[account]
	var blockers []deadlock.ID
	for _, ahead := range queue[:slices.Index(queue, mine)] {
		if ahead.id != mine.id && (ahead.mode == exclusive || mine.mode == exclusive) {
			blockers = append(blockers, ahead.id)
		}
	}
	return blockers
}

// finish releases the locks of a transaction that has committed or rolled back.
func (table *lockTable) finish(id deadlock.ID) {
	table.mu.Lock()
	defer table.mu.Unlock()
	for account, queue := range table.queues {
		table.queues[account] = slices.DeleteFunc(queue, func(r request) bool { return r.id == id })
	}
	delete(table.victims, id)
	must(table.breaker.Finish(id))
	table.changed.Broadcast()
}

func must(err error) {
	if err != nil {
		log.Fatal(err)
	}
}
