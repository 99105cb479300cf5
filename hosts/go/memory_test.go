package deadlock

// These tests are about the memory that a breaker keeps, and what happens when there is no more.

import (
	"errors"
	"fmt"
	"math/rand/v2"
	"os"
	"os/exec"
	"runtime"
	"slices"
	"syscall"
	"testing"
)

func TestEndedWaitsFreeTheirMemory(t *testing.T) {
	b := newBreaker(t)
	deadlock := func(id ID) {
		wait(t, b, Transaction{ID: id, Job: 1}, id+1)
		wait(t, b, Transaction{ID: id + 1, Job: 1}, id)
		must(t, b.Finish(id))
		must(t, b.Finish(id+1))

		wait(t, b, Transaction{ID: id, Job: 1}, id+1)
		waitQueued(t, b, Transaction{ID: id + 1, Job: 1}, nil, []ID{id})
		must(t, b.Finish(id))
		must(t, b.Finish(id+1))
	}
	for id := range ID(1000) {
		deadlock(id)
	}
	warm := b.state.heap.size
	for id := range ID(crowd) {
		deadlock(id)
	}
	if b.state.heap.size > warm {
		t.Fatalf("the heap grew from %d to %d bytes", warm, b.state.heap.size)
	}
}

func TestRunningOutOfMemoryIsAnError(t *testing.T) {
	b := newBreaker(t)
	b.state.heap.limit = 1 << 20
	var err error
	for id := ID(1); err == nil && id < 1_000_000; id++ {
		_, err = b.Wait(Transaction{ID: id, Job: 1}, 0)
	}
	if !errors.Is(err, ErrLost) || !errors.Is(b.Finish(1), ErrLost) {
		t.Fatalf("got %v, and then %v", err, b.Finish(1))
	}
}

// The rest ask for an answer of 512 MB, in a process of its own whose memory is limited.

// limitedTo runs the present test again in a new process with that much data, and calls f there.
func limitedTo(t *testing.T, megabytes uint64, f func()) {
	if runtime.GOOS != "linux" {
		t.Skip("needs Linux's RLIMIT_DATA")
	}
	if os.Getenv("DEADLOCK_TEST") == t.Name() {
		must(t, syscall.Setrlimit(syscall.RLIMIT_DATA, &syscall.Rlimit{Cur: megabytes << 20, Max: megabytes << 20}))
		f()
		return
	}

	// Each thread's stack counts as data, so their number mustn't depend on the machine.
	child := exec.Command(os.Args[0], "-test.run=^"+t.Name()+"$")
	child.Env = append(os.Environ(), "DEADLOCK_TEST="+t.Name(), "GOMAXPROCS=2")
	if output, err := child.CombinedOutput(); err != nil {
		t.Errorf("%v: %.300s", err, output)
	}
}

// expectHugeAnswer closes a loop through each of 8,000 readers, whose chains all follow one line of
// 8,000. The first few readers are passers, and the rest are victims.
func expectHugeAnswer(t *testing.T, isQueued bool, passers int, want error) {
	working := func(id ID, work uint64) Transaction { return Transaction{ID: id, Job: uint64(id), Work: work} }
	b, readers := newBreaker(t), idsFrom(11, 8000)
	wait(t, b, working(100_001, 9), 1)
	for _, id := range idsFrom(100_002, 7999) {
		wait(t, b, working(id, 9), id-1)
	}
	if passers == 0 {
		wait(t, b, working(3, 5), 1) // A passer's chain would take this shortcut.
	}
	wait(t, b, working(2, 9), 3, 108_000)
	for _, id := range readers[:passers] {
		waitQueued(t, b, transaction(id), nil, []ID{2})
	}
	for _, id := range readers[passers:] {
		wait(t, b, transaction(id), 2)
	}

	var passes []Pass
	var aborts []Abort
	var err error
	if closer := (Transaction{ID: 1, Job: 1, Retries: 3}); isQueued {
		passes, aborts, err = b.WaitQueued(closer, readers, nil)
	} else {
		aborts, err = b.Wait(closer, readers...)
	}
	if later := b.Finish(1); !errors.Is(err, want) || !errors.Is(later, want) {
		t.Fatalf("got %v and then %v, want %v", err, later, want)
	}
	if err != nil {
		if passes != nil || aborts != nil || b.state.heap.size != 0 {
			t.Fatalf("got %d passes and %d aborts, with %d bytes held", len(passes), len(aborts), b.state.heap.size)
		}
		return
	}

	var named []ID
	for _, pass := range passes {
		named = append(named, pass.Passer)
	}
	for _, abort := range aborts {
		named = append(named, abort.Victim)
	}
	slices.Sort(named[len(passes):])
	if len(passes) != passers || !slices.Equal(named, readers) {
		t.Fatalf("got %d passes and %d aborts, which aren't the readers", len(passes), len(aborts))
	}
}

func TestLargeAnswerArrivesOrIsAnError(t *testing.T) {
	skipUnlessLarge(t)
	for megabytes, want := range map[uint64]error{500: ErrLost, 800: ErrLost, 1200: nil} {
		t.Run(fmt.Sprintf("in %d MB", megabytes), func(t *testing.T) {
			limitedTo(t, megabytes, func() { expectHugeAnswer(t, false, 0, want) })
		})
	}
}

// Whatever an answer is made of, it's an error unless there's room for it twice, and then it's whole.
func TestLargeAnswersOfAnyKindNeedRoomTwice(t *testing.T) {
	skipUnlessLarge(t)
	rng := rand.New(rand.NewPCG(1, 2))
	for _, kind := range []struct {
		name     string
		isQueued bool
		passers  int
	}{{"plain aborts", false, 0}, {"queued aborts", true, 0}, {"both", true, 4000}, {"passes", true, 8000}} {
		for _, room := range []struct {
			least uint64
			want  error
		}{{300, ErrLost}, {700, ErrLost}, {900, ErrLost}, {1250, nil}} {
			megabytes := room.least + rng.Uint64N(100)
			t.Run(fmt.Sprintf("%s in %d MB", kind.name, megabytes), func(t *testing.T) {
				limitedTo(t, megabytes, func() { expectHugeAnswer(t, kind.isQueued, kind.passers, room.want) })
			})
		}
	}
}

func TestLargeAnswerArrivesIfGoHasRoomAlready(t *testing.T) {
	skipUnlessLarge(t)
	limitedTo(t, 1400, func() {
		garbage := make([]byte, 600<<20)
		runtime.KeepAlive(garbage)
		expectHugeAnswer(t, false, 0, nil)
	})
}
