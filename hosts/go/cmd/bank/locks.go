package main

import (
	"errors"
	"log"
	"slices"
	"sync"

	"deadlock"
)

var errAborted = errors.New("aborted to break a deadlock")

type mode int

const (
	shared mode = iota
	exclusive
)

type request struct {
	id   deadlock.ID
	mode mode
}

// ticket says which queue a request is in.
type ticket struct {
	account int
	request request
}

// lockTable is the part of a database service that talks to the breaker. Every report is made
// under mu, so the breaker hears of changes in the order that they happen.
//
// Each lock is granted in the order that it was asked for, unless the breaker lets a waiter pass.
// Without a queue, newcomers could keep taking a lock from under the job that it had spared.
type lockTable struct {
	breaker *deadlock.Breaker
	onPass  func(deadlock.Pass)  // Called under mu.
	onAbort func(deadlock.Abort) // Called under mu.

	mu      sync.Mutex
	changed *sync.Cond
	queues  [][]request            // For each account, those that hold its lock and then those that wait.
	pending map[deadlock.ID]ticket // The requests that haven't been granted.
	victims map[deadlock.ID]bool
}

func newLockTable(accounts int, breaker *deadlock.Breaker, onPass func(deadlock.Pass), onAbort func(deadlock.Abort)) *lockTable {
	table := &lockTable{
		breaker: breaker,
		onPass:  onPass,
		onAbort: onAbort,
		queues:  make([][]request, accounts),
		pending: map[deadlock.ID]ticket{},
		victims: map[deadlock.ID]bool{},
	}
	table.changed = sync.NewCond(&table.mu)
	return table
}

// acquire waits until tx has the lock, or has been chosen to abort.
func (table *lockTable) acquire(tx deadlock.Transaction, account int, want mode) error {
	table.mu.Lock()
	defer table.mu.Unlock()
	mine := request{tx.ID, want}
	table.queues[account] = append(table.queues[account], mine)
	table.pending[tx.ID] = ticket{account, mine}
	for isReported := false; !table.victims[tx.ID]; isReported = true {
		holders, ahead := table.blockers(account, mine)
		if len(holders)+len(ahead) == 0 {
			// This makes tx a holder for those behind it, so that nobody is let past it.
			delete(table.pending, tx.ID)
			must(table.breaker.StopWaiting(tx.ID))
			return nil
		}

		// One report is enough here. A blocker only joins the queue ahead of tx by passing, and only
		// leaves it by finishing. The breaker knows of both.
		if isReported {
			table.changed.Wait()
			continue
		}
		passes, aborts, err := table.breaker.WaitQueued(tx, holders, ahead)
		must(err)
		for _, pass := range passes {
			table.onPass(pass)
			table.grantOutOfTurn(pass.Passer)
		}
		for _, abort := range aborts {
			table.onAbort(abort)
			table.victims[abort.Victim] = true
			table.changed.Broadcast()
		}
	}
	return errAborted
}

// grantOutOfTurn moves a request to the front of its queue. It holds the lock from now on, though
// its goroutine has yet to wake.
func (table *lockTable) grantOutOfTurn(id deadlock.ID) {
	passer := table.pending[id]
	queue := table.queues[passer.account]
	copy(queue[1:], queue[:slices.Index(queue, passer.request)])
	queue[0] = passer.request
	delete(table.pending, id)
	table.changed.Broadcast()
}

// blockers returns the transactions that stand between a request and its lock. Those that are only
// queued ahead of it count too, or a deadlock that runs through the queue would be missed.
func (table *lockTable) blockers(account int, mine request) (holders, ahead []deadlock.ID) {
	queue := table.queues[account]
	for _, other := range queue[:slices.Index(queue, mine)] {
		if other.id == mine.id || other.mode == shared && mine.mode == shared {
			continue
		}
		if pending, isWaiting := table.pending[other.id]; isWaiting && pending == (ticket{account, other}) {
			ahead = append(ahead, other.id)
		} else {
			holders = append(holders, other.id)
		}
	}
	return holders, ahead
}

// finish releases the locks of a transaction that has committed or rolled back.
func (table *lockTable) finish(id deadlock.ID) {
	table.mu.Lock()
	defer table.mu.Unlock()
	for account, queue := range table.queues {
		table.queues[account] = slices.DeleteFunc(queue, func(r request) bool { return r.id == id })
	}
	delete(table.pending, id)
	delete(table.victims, id)
	must(table.breaker.Finish(id))
	table.changed.Broadcast()
}

func must(err error) {
	if err != nil {
		log.Fatal(err)
	}
}
