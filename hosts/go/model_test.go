package deadlock_test

import (
	"cmp"
	"errors"
	"fmt"
	"math"
	"math/big"
	"math/rand/v2"
	"slices"
	"testing"

	"deadlock"
)

type ID = deadlock.ID

// model follows README.md by listing every loop, and shares no code with the library.
type model struct {
	patience uint32
	reports  map[ID]deadlock.Transaction
	holders  map[ID][]ID
	aborted  map[ID]bool
}

// loopsFrom returns the loops that begin with path.
func (m *model) loopsFrom(path ...ID) [][]ID {
	var loops [][]ID
	for _, holder := range m.holders[path[len(path)-1]] {
		if holder == path[0] {
			loops = append(loops, path)
		} else if !slices.Contains(path, holder) {
			loops = append(loops, m.loopsFrom(append(slices.Clone(path), holder)...)...)
		}
	}
	return loops
}

// compare puts first the one that would be aborted.
func (m *model) compare(first, second ID) int {
	a, b := m.reports[first], m.reports[second]
	byAge := cmp.Or(cmp.Compare(b.Job, a.Job), cmp.Compare(b.ID, a.ID))
	switch {
	case a.Retries >= m.patience && b.Retries >= m.patience:
		return byAge
	case a.Retries >= m.patience:
		return 1
	case b.Retries >= m.patience:
		return -1
	}
	return cmp.Or(cmp.Compare(a.Work, b.Work), cmp.Compare(a.Retries, b.Retries), byAge)
}

// usualVictims breaks the loop whose cheapest member costs most, and so on until none is left.
func (m *model) usualVictims(loops [][]ID) []ID {
	if len(loops) == 0 {
		return nil
	}
	var cheapest []ID
	for _, loop := range loops {
		cheapest = append(cheapest, slices.MinFunc(loop, m.compare))
	}
	victim := slices.MaxFunc(cheapest, m.compare)
	rest := slices.DeleteFunc(slices.Clone(loops), func(loop []ID) bool {
		return slices.Contains(loop, victim)
	})
	return append([]ID{victim}, m.usualVictims(rest)...)
}

func (m *model) cheapestInEveryLoop(loops [][]ID) ID {
	common := slices.Clone(loops[0])
	for _, loop := range loops {
		common = slices.DeleteFunc(common, func(id ID) bool { return !slices.Contains(loop, id) })
	}
	return slices.MinFunc(common, m.compare)
}

func (m *model) goesAlone(alone deadlock.Transaction, usual []ID) bool {
	lost := new(big.Int)
	for _, id := range usual {
		lost.Add(lost, new(big.Int).SetUint64(m.reports[id].Work))
	}
	return alone.Retries < m.patience && new(big.Int).SetUint64(alone.Work).Cmp(lost) <= 0
}

func (m *model) stopWaiting(id ID) {
	delete(m.reports, id)
	delete(m.holders, id)
}

func (m *model) finish(id ID) {
	m.stopWaiting(id)
	delete(m.aborted, id)
	for waiter, holders := range m.holders {
		m.holders[waiter] = slices.DeleteFunc(holders, func(holder ID) bool { return holder == id })
	}
}

// checkWait reports a wait to both, compares their answers, and says what kind it was.
func checkWait(t *testing.T, b *deadlock.Breaker, m *model, waiter deadlock.Transaction, holders []ID) string {
	var refusal error
	if m.aborted[waiter.ID] {
		refusal = deadlock.ErrAlreadyAborted
	} else if slices.Contains(holders, waiter.ID) {
		refusal = deadlock.ErrWaitsOnItself
	} else if waiter.Job == 0 {
		refusal = deadlock.ErrNoJob
	}
	aborts, err := b.Wait(waiter, holders...)
	if !errors.Is(err, refusal) || err != nil && len(aborts) > 0 {
		t.Fatalf("Wait(%+v, %v) = %v, %v, want the error %v", waiter, holders, aborts, err, refusal)
	}
	if refusal != nil {
		return refusal.Error()
	}

	m.reports[waiter.ID], m.holders[waiter.ID] = waiter, holders
	loops := m.loopsFrom(waiter.ID)
	want := m.usualVictims(loops)
	kind := []string{"no victim", "one victim", "several victims"}[min(len(want), 2)]
	if len(want) > 1 {
		if alone := m.cheapestInEveryLoop(loops); m.goesAlone(m.reports[alone], want) {
			want, kind = []ID{alone}, "another alone"
			if alone == waiter.ID {
				kind = "the waiter alone"
			}
		}
	}

	var victims []ID
	for _, abort := range aborts {
		victims = append(victims, abort.Victim)
		if !slices.ContainsFunc(loops, func(loop []ID) bool { return slices.Equal(loop, abort.Chain) }) {
			t.Fatalf("%v: the chain isn't among %v", abort, loops)
		}
		for _, victim := range want {
			if slices.Contains(abort.Chain, victim) != (victim == abort.Victim) {
				t.Fatalf("%v: the chain should hold just its own victim, out of %v", abort, want)
			}
		}
	}
	if !slices.Equal(victims, want) {
		t.Fatalf("Wait(%+v, %v) aborted %v, want %v, in %+v", waiter, holders, victims, want, *m)
	}

	for _, victim := range victims {
		m.stopWaiting(victim)
		m.aborted[victim] = true
	}
	return kind
}

func pick[T any](rng *rand.Rand, choices ...T) T { return choices[rng.IntN(len(choices))] }

// The numbers are few, so that ties are common, and some would change if they lost bits or gained a
// sign on their way through cgo.
func TestCrowdedRunGivesTheModelsAnswers(t *testing.T) {
	ids := []ID{0, 1, 2, 1 << 32, 1<<32 + 1, 1 << 63, math.MaxUint64}
	jobs := []uint64{0, 1, 2, 3, 4, 1 << 32, 1 << 63, math.MaxUint64 - 1, math.MaxUint64}
	amounts := []uint64{0, 1, 2, 3, 1 << 32, 1 << 63, math.MaxUint64 - 1, math.MaxUint64}
	for _, patience := range []uint32{0, 1, 2, 7, 1 << 16, math.MaxUint32} {
		t.Run(fmt.Sprint("patience ", patience), func(t *testing.T) {
			b, err := deadlock.New(patience)
			if err != nil {
				t.Fatal(err)
			}
			defer b.Close()
			m := &model{patience, map[ID]deadlock.Transaction{}, map[ID][]ID{}, map[ID]bool{}}
			rng := rand.New(rand.NewPCG(1, uint64(patience)))
			seen := map[string]int{}

			for range 120_000 {
				id := pick(rng, ids...)
				switch roll := rng.IntN(20); {
				case roll == 0:
					err = b.StopWaiting(id)
					m.stopWaiting(id)
				case roll == 1 || m.aborted[id] && roll > 3:
					err = b.Finish(id)
					m.finish(id)
				default:
					waiter := deadlock.Transaction{
						ID:   id,
						Job:  pick(rng, jobs...),
						Work: pick(rng, amounts...),
						// These wrap around at the two ends, to the other extreme.
						Retries: pick(rng, 0, 0, 0, patience-2, patience-1, patience, patience+1),
					}
					var holders []ID
					for range rng.IntN(5) {
						holders = append(holders, pick(rng, ids...))
					}
					seen[checkWait(t, b, m, waiter, holders)]++
				}

				idle, idleErr := b.IsIdle()
				if err := errors.Join(err, idleErr); err != nil || idle != (len(m.reports)+len(m.aborted) == 0) {
					t.Fatalf("IsIdle() = %v, with the error %v, in %+v", idle, err, *m)
				}
			}

			t.Log(seen)
			kinds := []string{"no victim", "one victim", "several victims",
				deadlock.ErrAlreadyAborted.Error(), deadlock.ErrWaitsOnItself.Error(), deadlock.ErrNoJob.Error()}
			if patience > 0 { // Otherwise everyone is protected.
				kinds = append(kinds, "the waiter alone")
			}
			for _, kind := range kinds {
				if seen[kind] < 10 {
					t.Errorf("%q came up only %d times", kind, seen[kind])
				}
			}
		})
	}
}

// A crowded run's loops are short, and seldom share anyone but the waiter. Here each transaction
// waits on some of the next few, so the loops that 0 closes keep parting and meeting again.
func TestBraidedLoopsGiveTheModelsAnswers(t *testing.T) {
	rng := rand.New(rand.NewPCG(1, 2))
	seen := map[string]int{}
	for range 10_000 {
		patience, size := rng.Uint32N(5), 4+rng.IntN(10)
		b, err := deadlock.New(patience)
		if err != nil {
			t.Fatal(err)
		}
		m := &model{patience, map[ID]deadlock.Transaction{}, map[ID][]ID{}, map[ID]bool{}}
		for id := size - 1; id >= 0; id-- {
			var holders []ID
			for range 1 + rng.IntN(3) {
				holders = append(holders, ID(min(id+1+rng.IntN(3), size)%size))
			}
			waiter := deadlock.Transaction{ID: ID(id), Job: 1 + rng.Uint64N(3), Work: rng.Uint64N(8), Retries: rng.Uint32N(4)}
			seen[checkWait(t, b, m, waiter, holders)]++
		}
		b.Close()
	}

	t.Log(seen)
	for _, kind := range []string{"one victim", "several victims", "the waiter alone", "another alone"} {
		if seen[kind] < 10 {
			t.Errorf("%q came up only %d times", kind, seen[kind])
		}
	}
}
