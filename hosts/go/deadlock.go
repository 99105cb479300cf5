// Package deadlock spots a deadlock as it forms, and names the transactions to abort or to let
// pass in a queue.
//
// The service reports each wait to a [Breaker]. Locks, rollback and retries remain its own job.
package deadlock

/*
#cgo LDFLAGS: ${SRCDIR}/lib/libdeadlock.a
#include <stdlib.h>
#include "lib/deadlock.h"

// The library keeps pointers to its heap, so this has to be in C's memory.
typedef struct {
  deadlock_Heap heap;
  deadlock_Breaker breaker;
  deadlock_AbortListOrRefusal answer;
  deadlock_RemedyOrRefusal queued_answer;
} State;

// An abort and a pass are each an ID with a chain, so Go reads a list of either as a list of these.
typedef struct { uint64_t id; deadlock_U64List chain; } Entry;
#define IS_ENTRY(T) (sizeof(T) == sizeof(Entry) && offsetof(T, chain) == offsetof(Entry, chain))
_Static_assert(IS_ENTRY(deadlock_Abort) && IS_ENTRY(deadlock_Pass), "the library's layout has changed");
*/
import "C"

import (
	"embed"
	"errors"
	"fmt"
	"runtime"
	"slices"
	"strings"
	"sync"
	"unsafe"
)

// Go doesn't know that cgo reads lib/. This makes its build cache notice a new library, and makes
// `go mod vendor` copy it.
//
//go:embed lib/*.a lib/*.c lib/*.h
var _ embed.FS

// ID identifies a transaction. It may be used again after [Breaker.Finish].
type ID uint64

// Transaction is what the service knows about a transaction when it starts to wait.
type Transaction struct {
	ID ID

	// Job is required, and [Breaker.Wait] refuses 0. It must stay the same when a job is retried,
	// and be lower for one that began earlier, or else a job could lose forever. The ID of its
	// first attempt will do, if IDs rise and start above 0.
	Job uint64

	// Work is what an abort would lose, in any unit that's the same for all transactions.
	Work uint64

	// Retries is how often the job has been aborted before.
	Retries uint32

	// Background marks work that nobody is waiting for. In a loop, it's aborted before an ordinary
	// transaction, however much work each has done, until its retries protect it. Set it in every
	// report, since the latest one counts.
	Background bool
}

// Abort names a transaction to abort, and the deadlock that it's part of.
type Abort struct {
	Victim ID

	// Each of Chain waits on the next, and the last waits on the first, which is the one that
	// closed the loop.
	Chain []ID
}

// String returns a line for the log, such as "abort 1 to break 2 -> 1 -> 2".
func (a Abort) String() string {
	return logLine(fmt.Sprintf("abort %d", a.Victim), a.Chain)
}

// Pass names a transaction to grant its lock out of turn, and the deadlock that this breaks.
type Pass struct {
	Passer ID

	// Chain is a loop that stood just before this pass, in the same form as an [Abort]'s.
	Chain []ID
}

// String returns a line for the log, such as "let 3 pass to break 1 -> 3 -> 2 -> 1".
func (p Pass) String() string {
	return logLine(fmt.Sprintf("let %d pass", p.Passer), p.Chain)
}

func logLine(action string, chain []ID) string {
	var line strings.Builder
	line.WriteString(action)
	if len(chain) > 0 {
		line.WriteString(" to break ")
		for _, id := range chain {
			fmt.Fprintf(&line, "%d -> ", id)
		}
		fmt.Fprint(&line, chain[0])
	}
	return line.String()
}

var (
	// ErrAlreadyAborted means that the waiter has been named as a victim, and has to roll back.
	ErrAlreadyAborted = errors.New("deadlock: the transaction has been chosen to abort")

	// ErrWaitsOnItself means that the waiter was among its own holders, or those ahead of it. A
	// transaction that upgrades a lock should list only the others.
	ErrWaitsOnItself = errors.New("deadlock: a transaction can't wait on itself")

	// ErrNoJob means that the waiter's Job was 0. Without one, a retry can't be told from a new
	// job, and the same job could lose forever.
	ErrNoJob = errors.New("deadlock: Job must be set, and kept the same on a retry")

	// ErrClosed means that the Breaker has been closed, or didn't come from [New].
	ErrClosed = errors.New("deadlock: the breaker is closed")

	// ErrLost means that a call couldn't finish, because the system refused it memory: for the
	// waits, for the answer, or for the answer's copy in Go. The Breaker has then lost its waits,
	// and every later call fails in the same way.
	//
	// The process can still die instead. The system may kill it rather than refuse, as it does at a
	// container's limit. And Go can't survive running out itself, which it may if the copy only
	// just seemed to fit, or if other goroutines take that room first.
	//
	// An answer takes 8 bytes for each ID of each chain, and is held twice during the call. Every
	// victim and passer has its own chain, which needn't be the shortest. So 8,000 victims with
	// chains of 8,000 need about 1 GB.
	ErrLost = errors.New("deadlock: the breaker has lost its state")
)

// Breaker keeps track of the waits among one service's transactions.
//
// Any goroutine may call it, but it believes reports in the order that they arrive. So make each
// one while holding the mutex that guards the locks that it's about.
type Breaker struct {
	mu    sync.Mutex
	state *C.State
	lost  error // Why the state was lost, if it has been.
}

// New returns a Breaker, which has to be closed. A job that has been retried patience times is
// protected, and from then on only loses to older jobs that are protected too. Patience is also
// the most calls in which one wait can be passed.
//
// In a crowd, too low a patience causes more aborts, even for the unluckiest job. README.md says how
// to choose it.
func New(patience uint32) (*Breaker, error) {
	b := &Breaker{state: (*C.State)(C.calloc(1, C.sizeof_State))}
	if b.state == nil {
		return nil, errors.New("deadlock: out of memory")
	}
	err := b.call(func(s *C.State) error {
		return statusError(C.deadlock_try_Breaker_new(&s.heap, C.uint32_t(patience), &s.breaker))
	})
	if err != nil {
		b.Close()
		return nil, err
	}
	return b, nil
}

// Wait records that waiter now waits on all of holders, in place of whomever it waited on before.
// Call it again whenever those change, or to update the waiter's work or its Background mark.
//
// A wait is for all that it names. A wait for any one of several, such as for a pooled connection,
// must not be reported, or a transaction that isn't stuck could be aborted.
//
// If that closes any loops, it returns the aborts that break them. The service has to roll back
// every victim, which may be the waiter, and then call [Breaker.Finish] for it.
//
// A wait is refused with the first that applies of [ErrAlreadyAborted], [ErrWaitsOnItself] and
// [ErrNoJob]. That names no victim and changes nothing, so an earlier wait stays in force.
func (b *Breaker) Wait(waiter Transaction, holders ...ID) ([]Abort, error) {
	report, ids := toReport(waiter), toSlice(holders)

	var aborts []Abort
	err := b.call(func(s *C.State) error {
		answer := &s.answer
		status := C.deadlock_try_Breaker_wait(&s.heap, &s.breaker, &report, ids, answer)
		list, err := unpack[C.deadlock_AbortList](status,
			answer.kind == C.deadlock_AbortListOrRefusal_failed, unsafe.Pointer(&answer.anon0))
		if err != nil {
			return err
		}
		if _, aborts, err = copyRemedy(&C.deadlock_Remedy{aborts: *list}); err != nil {
			return err
		}
		return statusError(C.deadlock_try_drop_AbortList(&s.heap, list))
	})
	if err != nil {
		return nil, err
	}
	return aborts, nil
}

// WaitQueued is like [Breaker.Wait], for a waiter that's also queued behind the conflicting requests
// of those ahead. One that's in both lists, or has no wait on record, counts as a holder. The
// refusals are the same.
//
// This wait too is for all that it names, in both lists. A wait for any one of several, such as for
// a pooled connection, must not be reported.
//
// If that closes any loops, it returns the passes and then the aborts that break them. The service
// has to grant each passer its lock before any other call. That wait has already ended, and those
// that were ahead of the passer now wait on it.
//
// Report every other grant with [Breaker.StopWaiting], or else its holder still counts as queued,
// and somebody could be let past it.
func (b *Breaker) WaitQueued(waiter Transaction, holders, ahead []ID) ([]Pass, []Abort, error) {
	report, holderIDs, aheadIDs := toReport(waiter), toSlice(holders), toSlice(ahead)

	var passes []Pass
	var aborts []Abort
	err := b.call(func(s *C.State) error {
		answer := &s.queued_answer
		status := C.deadlock_try_Breaker_wait_queued(&s.heap, &s.breaker, &report, holderIDs, aheadIDs, answer)
		remedy, err := unpack[C.deadlock_Remedy](status,
			answer.kind == C.deadlock_RemedyOrRefusal_failed, unsafe.Pointer(&answer.anon0))
		if err != nil {
			return err
		}
		if passes, aborts, err = copyRemedy(remedy); err != nil {
			return err
		}
		return statusError(C.deadlock_try_drop_Remedy(&s.heap, remedy))
	})
	if err != nil {
		return nil, nil, err
	}
	return passes, aborts, nil
}

// StopWaiting records that a transaction no longer waits on anyone. Others may still wait on it, and
// it's a holder for those that were queued behind it.
func (b *Breaker) StopWaiting(id ID) error {
	return b.call(func(s *C.State) error {
		return statusError(C.deadlock_try_Breaker_stop_waiting(&s.heap, &s.breaker, C.uint64_t(id)))
	})
}

// Finish records that a transaction has committed or rolled back, so that it neither waits nor is
// waited on.
func (b *Breaker) Finish(id ID) error {
	return b.call(func(s *C.State) error {
		return statusError(C.deadlock_try_Breaker_finish(&s.heap, &s.breaker, C.uint64_t(id)))
	})
}

// IsIdle reports whether nothing is recorded, as should be the case when no transaction is running.
func (b *Breaker) IsIdle() (bool, error) {
	var idle C.bool
	err := b.call(func(s *C.State) error {
		return statusError(C.deadlock_try_Breaker_is_idle(&s.heap, &s.breaker, &idle))
	})
	return bool(idle), err
}

// Close frees the Breaker's memory. Closing it again does nothing.
func (b *Breaker) Close() {
	b.mu.Lock()
	defer b.mu.Unlock()
	if b.state != nil {
		C.deadlock_free_heap(&b.state.heap)
		C.free(unsafe.Pointer(b.state))
		b.state = nil
	}
}

// call gives f sole use of the library's state. If f returns [ErrLost], so does every later call.
func (b *Breaker) call(f func(*C.State) error) error {
	b.mu.Lock()
	defer b.mu.Unlock()
	if b.state == nil {
		return ErrClosed
	}
	if b.lost != nil {
		return b.lost
	}

	// The reason why a call stopped is kept by its thread.
	runtime.LockOSThread()
	defer runtime.UnlockOSThread()
	err := f(b.state)
	if err != nil && errors.Is(err, ErrLost) {
		// Even if only the copy failed, the waits count on the service having heard that answer.
		C.deadlock_free_heap(&b.state.heap)
		*b.state, b.lost = C.State{}, err
	}
	return err
}

// statusError returns [ErrLost] if the library stopped partway through this thread's last call.
func statusError(status C.deadlock_TryStatus) error {
	if status == C.deadlock_RETURNED {
		return nil
	}
	return fmt.Errorf("%w: %s", ErrLost, C.GoString(C.deadlock_stopped()))
}

func toReport(waiter Transaction) C.deadlock_Transaction {
	return C.deadlock_Transaction{
		id:            C.uint64_t(waiter.ID),
		job:           C.uint64_t(waiter.Job),
		work:          C.uint64_t(waiter.Work),
		retries:       C.uint32_t(waiter.Retries),
		is_background: C.bool(waiter.Background),
	}
}

func toSlice(ids []ID) C.deadlock_U64Slice {
	return C.deadlock_U64Slice{data: (*C.uint64_t)(unsafe.SliceData(ids)), size: C.size_t(len(ids))}
}

// unpack returns the answer to a wait of either kind, which is still in C's memory, or else why there
// is none. The payload is a union of the answer and a refusal.
func unpack[Answer any](status C.deadlock_TryStatus, isRefused bool, payload unsafe.Pointer) (*Answer, error) {
	if err := statusError(status); err != nil {
		return nil, err
	}
	if isRefused {
		return nil, refusalError(*(*C.deadlock_Refusal)(payload))
	}
	return (*Answer)(payload), nil
}

func refusalError(refusal C.deadlock_Refusal) error {
	switch refusal {
	case C.deadlock_Refusal_already_aborted:
		return ErrAlreadyAborted
	case C.deadlock_Refusal_waits_on_itself:
		return ErrWaitsOnItself
	case C.deadlock_Refusal_no_job:
		return ErrNoJob
	}
	panic(fmt.Sprintf("deadlock: unknown refusal %d", refusal))
}

// copyRemedy copies an answer into Go's memory, or returns [ErrLost] if there's no room for it.
func copyRemedy(remedy *C.deadlock_Remedy) ([]Pass, []Abort, error) {
	if remedy.passes.size == 0 && remedy.aborts.size == 0 {
		return nil, nil, nil
	}
	passes := unsafe.Slice((*C.Entry)(unsafe.Pointer(remedy.passes.data)), remedy.passes.size)
	aborts := unsafe.Slice((*C.Entry)(unsafe.Pointer(remedy.aborts.data)), remedy.aborts.size)
	if size := sizeOfCopy[Pass](passes) + sizeOfCopy[Abort](aborts); !hasRoom(size) {
		return nil, nil, fmt.Errorf("%w: out of memory for an answer of %d bytes", ErrLost, size)
	}
	return copyEntries(passes, func(id ID, chain []ID) Pass { return Pass{id, chain} }),
		copyEntries(aborts, func(id ID, chain []ID) Abort { return Abort{id, chain} }),
		nil
}

// sizeOfCopy returns how many bytes copyEntries needs.
func sizeOfCopy[T Abort | Pass](entries []C.Entry) (size uint64) {
	var item T
	for _, entry := range entries {
		size += uint64(unsafe.Sizeof(item)) + uint64(entry.chain.size)*C.sizeof_uint64_t
	}
	return size
}

func copyEntries[T Abort | Pass](entries []C.Entry, build func(ID, []ID) T) []T {
	items := slices.Grow([]T(nil), len(entries))
	for _, entry := range entries {
		chain := unsafe.Slice((*ID)(entry.chain.data), entry.chain.size)
		items = append(items, build(ID(entry.id), slices.Clone(chain)))
	}
	return items
}

// hasRoom reports whether Go can allocate that many bytes, since running out would end the process.
func hasRoom(size uint64) bool {
	if canAllocate(size) {
		return true
	}

	// Some or all of it may fit in memory that Go already has.
	var stats runtime.MemStats
	runtime.GC()
	runtime.ReadMemStats(&stats)
	return size <= stats.HeapIdle || canAllocate(size-stats.HeapIdle)
}

// canAllocate asks for memory by way of C, which survives a refusal.
func canAllocate(size uint64) bool {
	block := C.calloc(1, C.size_t(size))
	defer C.free(block)
	return block != nil
}
