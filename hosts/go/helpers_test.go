package deadlock

// These helpers are for the tests of any subject.

import (
	"fmt"
	"os"
	"testing"
)

// At this size a step that was quadratic would take minutes.
const crowd = 200_000

// transaction returns one that has done no work, and whose Job is its ID.
func transaction(id ID) Transaction { return Transaction{ID: id, Job: uint64(id)} }

func idsFrom(first ID, count int) []ID {
	ids := make([]ID, count)
	for i := range ids {
		ids[i] = first + ID(i)
	}
	return ids
}

// skipUnlessLarge begins a test that takes about a gigabyte. test/large.sh runs those, and finds them
// by their names, which begin with TestLarge.
func skipUnlessLarge(t *testing.T) {
	if os.Getenv("DEADLOCK_LARGE") == "" {
		t.Skip("takes about a gigabyte: set DEADLOCK_LARGE=1 to run it")
	}
}

func newBreaker(t testing.TB) *Breaker {
	b, err := New(3)
	must(t, err)
	t.Cleanup(b.Close)
	return b
}

func must(t testing.TB, err error) {
	if err != nil {
		t.Helper()
		t.Fatal(err)
	}
}

func wait(t testing.TB, b *Breaker, waiter Transaction, holders ...ID) []Abort {
	aborts, err := b.Wait(waiter, holders...)
	must(t, err)
	return aborts
}

func waitQueued(t testing.TB, b *Breaker, waiter Transaction, holders, ahead []ID) ([]Pass, []Abort) {
	passes, aborts, err := b.WaitQueued(waiter, holders, ahead)
	must(t, err)
	return passes, aborts
}

// waitEitherWay makes a plain wait, or else a queued one with nobody ahead.
func waitEitherWay(t testing.TB, b *Breaker, isQueued bool, waiter Transaction, holders []ID) ([]Pass, []Abort) {
	if isQueued {
		return waitQueued(t, b, waiter, holders, nil)
	}
	return nil, wait(t, b, waiter, holders...)
}

func expectAborts(t *testing.T, got []Abort, want string) {
	t.Helper()
	if fmt.Sprint(got) != want {
		t.Fatalf("got %v, want %s", got, want)
	}
}

func expectIdle(t *testing.T, b *Breaker, want bool) {
	t.Helper()
	if idle, err := b.IsIdle(); idle != want || err != nil {
		t.Fatalf("IsIdle() = %v, %v, want %v", idle, err, want)
	}
}
