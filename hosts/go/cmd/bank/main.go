// Bank runs a made-up workload of transfers and audits that lock accounts in any order, and prints
// each deadlock as it's broken. It has no timeouts, so one that was missed would hang it.
package main

import (
	"fmt"
	"log"
	"math/rand/v2"
	"slices"
	"sync"
	"sync/atomic"
	"time"

	"deadlock"
)

const (
	accounts       = 5
	openingBalance = 1000
	patience       = 3
	stepTime       = 200 * time.Microsecond
)

type bank struct {
	locks    *lockTable
	balances []int
	lastID   atomic.Uint64
}

func newBank(breaker *deadlock.Breaker, onPass func(deadlock.Pass), onAbort func(deadlock.Abort)) *bank {
	b := &bank{locks: newLockTable(accounts, breaker, onPass, onAbort)}
	for range accounts {
		b.balances = append(b.balances, openingBalance)
	}
	return b
}

// step locks an account, and does a unit of work on it.
func (b *bank) step(tx *deadlock.Transaction, account int, want mode) error {
	if err := b.locks.acquire(*tx, account, want); err != nil {
		return err
	}
	time.Sleep(stepTime)
	tx.Work++
	return nil
}

func (b *bank) transfer(tx *deadlock.Transaction, from, to, amount int) error {
	if err := b.step(tx, from, exclusive); err != nil {
		return err
	}
	b.balances[from] -= amount
	if err := b.step(tx, to, exclusive); err != nil {
		b.balances[from] += amount // Roll back.
		return err
	}
	b.balances[to] += amount
	return nil
}

// audit shares its locks, so a transfer can wait on several audits and close several loops at once.
func (b *bank) audit(tx *deadlock.Transaction, order []int) error {
	total := 0
	for _, account := range order {
		if err := b.step(tx, account, shared); err != nil {
			return err
		}
		total += b.balances[account]
	}
	if total != accounts*openingBalance {
		log.Fatalf("audit %d found a total of %d", tx.ID, total)
	}
	return nil
}

// retry runs a job until it commits, and returns how often it was aborted.
func (b *bank) retry(job func(*deadlock.Transaction) error) uint32 {
	first := b.lastID.Add(1)
	for id, retries := first, uint32(0); ; id, retries = b.lastID.Add(1), retries+1 {
		tx := deadlock.Transaction{ID: deadlock.ID(id), Job: first, Retries: retries}
		err := job(&tx)
		b.locks.finish(tx.ID)
		if err == nil {
			return retries
		}
	}
}

// randomJob returns an audit one time in four, and otherwise a transfer.
func (b *bank) randomJob() func(*deadlock.Transaction) error {
	order, amount := rand.Perm(accounts), 1+rand.IntN(100)
	if rand.IntN(4) == 0 {
		return func(tx *deadlock.Transaction) error { return b.audit(tx, order) }
	}
	return func(tx *deadlock.Transaction) error { return b.transfer(tx, order[0], order[1], amount) }
}

// run has each worker commit some jobs, and returns the most retries that any job needed.
func (b *bank) run(workers, jobsEach int) uint32 {
	var group sync.WaitGroup
	mostRetries := make([]uint32, workers)
	for worker := range workers {
		group.Add(1)
		go func() {
			defer group.Done()
			for range jobsEach {
				mostRetries[worker] = max(mostRetries[worker], b.retry(b.randomJob()))
			}
		}()
	}
	group.Wait()
	return slices.Max(mostRetries)
}

func main() {
	const workers, jobsEach = 6, 5

	breaker, err := deadlock.New(patience)
	must(err)
	defer breaker.Close()

	passes, aborts := 0, 0
	b := newBank(breaker, func(pass deadlock.Pass) {
		passes++
		fmt.Println(pass)
	}, func(abort deadlock.Abort) {
		aborts++
		fmt.Println(abort)
	})
	mostRetries := b.run(workers, jobsEach)
	fmt.Printf("%d jobs committed after %d passes and %d aborts. The unluckiest was retried %d times.\n",
		workers*jobsEach, passes, aborts, mostRetries)
	fmt.Println("Balances:", b.balances)
}
