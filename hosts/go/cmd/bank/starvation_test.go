package main

import (
	"fmt"
	"math/rand/v2"
	"sync"
	"sync/atomic"
	"testing"
	"time"

	"deadlock"
)

// record is the referee's own account of a job, so that it doesn't rely on the Job and Retries that
// the bank reports.
type record struct {
	first  deadlock.ID // The ID of its first attempt.
	losses uint32
}

// referee checks every abort against README.md's promises to a job that keeps losing.
type referee struct {
	t        *testing.T
	patience uint32

	mu      sync.Mutex
	running map[deadlock.ID]*record // By the ID of each job's latest attempt.
	rescues int                     // Deadlocks that the oldest job survived while it was protected.
}

// watch returns a job that the referee follows from one attempt to the next.
func (r *referee) watch(job func(*deadlock.Transaction) error) func(*deadlock.Transaction) error {
	var own record
	var latest deadlock.ID
	return func(tx *deadlock.Transaction) error {
		r.mu.Lock()
		if own.first == 0 {
			own.first = tx.ID
		}
		delete(r.running, latest)
		latest = tx.ID
		r.running[latest] = &own
		r.mu.Unlock()

		err := job(tx)
		if err == nil {
			r.mu.Lock()
			delete(r.running, latest)
			r.mu.Unlock()
		}
		return err
	}
}

func (r *referee) onAbort(abort deadlock.Abort) {
	r.mu.Lock()
	defer r.mu.Unlock()
	victim := r.running[abort.Victim]
	oldest := victim
	for _, job := range r.running {
		if job.first < oldest.first {
			oldest = job
		}
	}

	if victim == oldest && victim.losses >= r.patience {
		r.t.Errorf("%v: the oldest job had already lost %d times", abort, victim.losses)
	}
	for _, id := range abort.Chain {
		other := r.running[id]
		if victim.losses >= r.patience && (other.losses < r.patience || other.first > victim.first) {
			r.t.Errorf("%v: the protected job %+v lost to %+v", abort, *victim, *other)
		}
		if other == oldest && other.losses >= r.patience {
			r.rescues++
		}
	}
	victim.losses++
}

// lockAll is the unluckiest job there could be. It needs every lock, and never has any work to show.
func lockAll(b *bank, tx *deadlock.Transaction) error {
	for _, account := range rand.Perm(accounts) {
		if err := b.step(tx, account, exclusive); err != nil {
			return err
		}
		tx.Work = 0
	}
	return nil
}

func TestUnluckyJobsCommitInAnEndlessCrowd(t *testing.T) { commitInAnEndlessCrowd(t, false) }

func TestBackgroundJobsCommitInAnEndlessOrdinaryCrowd(t *testing.T) { commitInAnEndlessCrowd(t, true) }

// A starved job would still commit once the others ran out of work, so here they never do.
func commitInAnEndlessCrowd(t *testing.T, isBackground bool) {
	const crowd, unlucky, jobsEach = 8, 3, 10
	for _, patience := range []uint32{0, 1, 3, 10} {
		t.Run(fmt.Sprint("patience ", patience), func(t *testing.T) {
			r := &referee{t: t, patience: patience, running: map[deadlock.ID]*record{}}
			breaker := newBreaker(t, patience)
			b := newBank(breaker, func(deadlock.Pass) {}, r.onAbort)

			var isOver atomic.Bool
			var crowdGroup, unluckyGroup sync.WaitGroup
			for range crowd {
				crowdGroup.Add(1)
				go func() {
					defer crowdGroup.Done()
					for !isOver.Load() {
						b.retry(r.watch(b.randomJob()))
					}
				}()
			}
			for range unlucky {
				unluckyGroup.Add(1)
				go func() {
					defer unluckyGroup.Done()
					for range jobsEach {
						b.retry(r.watch(func(tx *deadlock.Transaction) error {
							tx.Background = isBackground
							return lockAll(b, tx)
						}))
					}
				}()
			}

			timeout := time.AfterFunc(time.Minute, func() { isOver.Store(true) })
			unluckyGroup.Wait()
			if !timeout.Stop() {
				t.Error("the unlucky jobs only committed once the crowd had gone")
			}
			isOver.Store(true)
			crowdGroup.Wait()

			t.Logf("the oldest job was rescued %d times", r.rescues)
			if r.rescues == 0 {
				t.Error("the oldest job's protection was never put to the test")
			}
			if idle, err := breaker.IsIdle(); !idle || err != nil {
				t.Errorf("IsIdle() = %v, %v", idle, err)
			}
		})
	}
}
