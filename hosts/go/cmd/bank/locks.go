package main

import (
	"errors"
	"log"
	"sync"

	"deadlock"
)

var errAborted = errors.New("aborted to break a deadlock")

type mode int

const (
	shared mode = iota
	exclusive
)

// lockTable is the part of a database service that talks to the breaker. Every report is made
// under mu, so the breaker hears of changes in the order that they happen.
type lockTable struct {
	breaker *deadlock.Breaker
	onAbort func(deadlock.Abort) // Called under mu.

	mu      sync.Mutex
	changed *sync.Cond
	held    []map[deadlock.ID]mode // The holders of each account's lock.
	victims map[deadlock.ID]bool
}

func newLockTable(accounts int, breaker *deadlock.Breaker, onAbort func(deadlock.Abort)) *lockTable {
	table := &lockTable{breaker: breaker, onAbort: onAbort, victims: map[deadlock.ID]bool{}}
	table.changed = sync.NewCond(&table.mu)
	for range accounts {
		table.held = append(table.held, map[deadlock.ID]mode{})
	}
	return table
}

// acquire waits until tx has the lock, or has been chosen to abort.
func (table *lockTable) acquire(tx deadlock.Transaction, account int, want mode) error {
	table.mu.Lock()
	defer table.mu.Unlock()
	for !table.victims[tx.ID] {
		blockers := table.blockers(tx.ID, account, want)
		if len(blockers) == 0 {
			must(table.breaker.StopWaiting(tx.ID))
			table.held[account][tx.ID] = want
			table.changed.Broadcast() // The lock's other waiters have a new holder to report.
			return nil
		}

		aborts, err := table.breaker.Wait(tx, blockers...)
		must(err)
		for _, abort := range aborts {
			table.onAbort(abort)
			table.victims[abort.Victim] = true
			table.changed.Broadcast()
		}
		if !table.victims[tx.ID] {
			table.changed.Wait()
		}
	}
	return errAborted
}

// blockers returns the transactions that stand between id and a lock.
func (table *lockTable) blockers(id deadlock.ID, account int, want mode) []deadlock.ID {
	var blockers []deadlock.ID
	for holder, has := range table.held[account] {
		if holder != id && (has == exclusive || want == exclusive) {
			blockers = append(blockers, holder)
		}
	}
	return blockers
}

// finish releases the locks of a transaction that has committed or rolled back.
func (table *lockTable) finish(id deadlock.ID) {
	table.mu.Lock()
	defer table.mu.Unlock()
	for _, holders := range table.held {
		delete(holders, id)
	}
	delete(table.victims, id)
	must(table.breaker.Finish(id))
	table.changed.Broadcast()
}

func must(err error) {
	if err != nil {
		log.Fatal(err)
	}
}
