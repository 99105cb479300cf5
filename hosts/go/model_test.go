package deadlock_test

import (
	"cmp"
	"errors"
	"fmt"
	"maps"
	"math"
	"math/big"
	"math/rand/v2"
	"slices"
	"testing"

	"deadlock"
)

type ID = deadlock.ID

// model follows README.md by listing every loop, and shares no code with the library.
type model struct {
	patience uint32
	reports  map[ID]deadlock.Transaction
	blockers map[ID][]ID
	aborted  map[ID]bool
	isAhead  map[[2]ID]bool // By waiter, and then one of its blockers that's only ahead of it.
	passed   map[ID]uint32
}

func newModel(patience uint32) *model {
	return &model{patience, map[ID]deadlock.Transaction{}, map[ID][]ID{}, map[ID]bool{}, map[[2]ID]bool{}, map[ID]uint32{}}
}

// loopsFrom returns the loops that begin with path.
func (m *model) loopsFrom(path ...ID) [][]ID {
	var loops [][]ID
	for _, blocker := range m.blockers[path[len(path)-1]] {
		if blocker == path[0] {
			loops = append(loops, path)
		} else if !slices.Contains(path, blocker) {
			loops = append(loops, m.loopsFrom(append(slices.Clone(path), blocker)...)...)
		}
	}
	return loops
}

// compare puts first the one that would be aborted.
func (m *model) compare(first, second ID) int {
	a, b := m.reports[first], m.reports[second]
	byAge := cmp.Or(cmp.Compare(b.Job, a.Job), cmp.Compare(b.ID, a.ID))
	switch {
	case a.Retries >= m.patience && b.Retries >= m.patience:
		return byAge
	case a.Retries >= m.patience:
		return 1
	case b.Retries >= m.patience:
		return -1
	case a.Background && !b.Background:
		return -1
	case b.Background && !a.Background:
		return 1
	}
	return cmp.Or(cmp.Compare(a.Work, b.Work), cmp.Compare(a.Retries, b.Retries), byAge)
}

// usualVictims breaks the loop whose cheapest member costs most, and so on until none is left.
func (m *model) usualVictims(loops [][]ID) []ID {
	if len(loops) == 0 {
		return nil
	}
	var cheapest []ID
	for _, loop := range loops {
		cheapest = append(cheapest, slices.MinFunc(loop, m.compare))
	}
	victim := slices.MaxFunc(cheapest, m.compare)
	rest := slices.DeleteFunc(slices.Clone(loops), func(loop []ID) bool {
		return slices.Contains(loop, victim)
	})
	return append([]ID{victim}, m.usualVictims(rest)...)
}

func (m *model) cheapestInEveryLoop(loops [][]ID) ID {
	common := slices.Clone(loops[0])
	for _, loop := range loops {
		common = slices.DeleteFunc(common, func(id ID) bool { return !slices.Contains(loop, id) })
	}
	return slices.MinFunc(common, m.compare)
}

func (m *model) goesAlone(alone deadlock.Transaction, usual []ID) bool {
	counted := slices.DeleteFunc(slices.Clone(usual), func(id ID) bool { return m.reports[id].Background })
	if len(counted) == 0 {
		if !alone.Background {
			return false
		}
		counted = usual
	}
	lost := new(big.Int)
	for _, id := range counted {
		lost.Add(lost, new(big.Int).SetUint64(m.reports[id].Work))
	}
	return alone.Retries < m.patience && new(big.Int).SetUint64(alone.Work).Cmp(lost) <= 0
}

func (m *model) stopWaiting(id ID) {
	delete(m.reports, id)
	delete(m.blockers, id)
	delete(m.passed, id)
	maps.DeleteFunc(m.isAhead, func(pair [2]ID, _ bool) bool { return pair[0] == id || pair[1] == id })
}

// report records a wait, or else returns why it's refused.
func (m *model) report(waiter deadlock.Transaction, holders, ahead []ID) error {
	all := slices.Concat(holders, ahead)
	if m.aborted[waiter.ID] {
		return deadlock.ErrAlreadyAborted
	} else if slices.Contains(all, waiter.ID) {
		return deadlock.ErrWaitsOnItself
	} else if waiter.Job == 0 {
		return deadlock.ErrNoJob
	}
	m.reports[waiter.ID], m.blockers[waiter.ID] = waiter, all
	for _, id := range all {
		_, isWaiting := m.reports[id]
		m.isAhead[[2]ID{waiter.ID, id}] = isWaiting && !slices.Contains(holders, id)
	}
	return nil
}

// mayPass returns the members of loops that may pass, with the first to do so first.
func (m *model) mayPass(loops [][]ID) []ID {
	ids := slices.DeleteFunc(slices.Concat(loops...), func(id ID) bool {
		return slices.ContainsFunc(m.blockers[id], func(other ID) bool {
			return !m.isAhead[[2]ID{id, other}] || m.passed[other] >= m.patience
		})
	})
	slices.SortFunc(ids, func(a, b ID) int {
		return cmp.Or(cmp.Compare(m.reports[a].Job, m.reports[b].Job), cmp.Compare(a, b))
	})
	return ids
}

func (m *model) finish(id ID) {
	m.stopWaiting(id)
	delete(m.aborted, id)
	for waiter, blockers := range m.blockers {
		m.blockers[waiter] = slices.DeleteFunc(blockers, func(blocker ID) bool { return blocker == id })
	}
}

// checkWait reports a wait to both, compares their answers, and says what kind it was.
func checkWait(t *testing.T, b *deadlock.Breaker, m *model, waiter deadlock.Transaction, holders []ID) string {
	refusal := m.report(waiter, holders, nil)
	aborts, err := b.Wait(waiter, holders...)
	if !errors.Is(err, refusal) || err != nil && len(aborts) > 0 {
		t.Fatalf("Wait(%+v, %v) = %v, %v, want the error %v", waiter, holders, aborts, err, refusal)
	}
	if refusal != nil {
		return refusal.Error()
	}
	return checkAborts(t, m, waiter, aborts)
}

// checkQueued does the same for a queued wait.
func checkQueued(t *testing.T, b *deadlock.Breaker, m *model, waiter deadlock.Transaction, holders, ahead []ID) string {
	refusal := m.report(waiter, holders, ahead)
	passes, aborts, err := b.WaitQueued(waiter, holders, ahead)
	if !errors.Is(err, refusal) || err != nil && len(passes)+len(aborts) > 0 {
		t.Fatalf("WaitQueued(%+v, %v, %v) = %v, %v, %v, want the error %v", waiter, holders, ahead, passes, aborts, err, refusal)
	}
	if refusal != nil {
		return refusal.Error()
	}

	passed := map[ID]bool{}
	for _, pass := range passes {
		loops := m.loopsFrom(waiter.ID)
		if want := m.mayPass(loops); len(want) == 0 || want[0] != pass.Passer {
			t.Fatalf("%v: want the first of %v, in %+v", pass, want, *m)
		}
		if !slices.Contains(pass.Chain, pass.Passer) ||
			!slices.ContainsFunc(loops, func(loop []ID) bool { return slices.Equal(loop, pass.Chain) }) {
			t.Fatalf("%v: the chain should have the passer, and be among %v", pass, loops)
		}
		for _, id := range m.blockers[pass.Passer] {
			m.blockers[id], passed[id] = append(m.blockers[id], pass.Passer), true
		}
		m.stopWaiting(pass.Passer)
	}
	if left := m.mayPass(m.loopsFrom(waiter.ID)); len(left) > 0 {
		t.Fatalf("after %v, %v may still pass, in %+v", passes, left, *m)
	}
	for id := range passed {
		m.passed[id]++
	}
	return []string{"no pass", "one pass", "several passes"}[min(len(passes), 2)] + ", " + checkAborts(t, m, waiter, aborts)
}

func checkAborts(t *testing.T, m *model, waiter deadlock.Transaction, aborts []deadlock.Abort) string {
	loops := m.loopsFrom(waiter.ID)
	want := m.usualVictims(loops)
	kind := []string{"no victim", "one victim", "several victims"}[min(len(want), 2)]
	if len(want) > 1 {
		if alone := m.cheapestInEveryLoop(loops); m.goesAlone(m.reports[alone], want) {
			want, kind = []ID{alone}, "another alone"
			if alone == waiter.ID {
				kind = "the waiter alone"
			}
		}
	}

	var victims []ID
	for _, abort := range aborts {
		victims = append(victims, abort.Victim)
		if !slices.ContainsFunc(loops, func(loop []ID) bool { return slices.Equal(loop, abort.Chain) }) {
			t.Fatalf("%v: the chain isn't among %v", abort, loops)
		}
		for _, victim := range want {
			if slices.Contains(abort.Chain, victim) != (victim == abort.Victim) {
				t.Fatalf("%v: the chain should hold just its own victim, out of %v", abort, want)
			}
		}
	}
	if !slices.Equal(victims, want) {
		t.Fatalf("%+v aborted %v, want %v, in %+v", waiter, victims, want, *m)
	}

	for _, victim := range victims {
		m.stopWaiting(victim)
		m.aborted[victim] = true
	}
	return kind
}

func pick[T any](rng *rand.Rand, choices ...T) T { return choices[rng.IntN(len(choices))] }

// withAndWithoutMarks runs a test with no background transactions, and then with half of them so.
// The marks come in streaks, or few tangles would be all of one kind.
func withAndWithoutMarks(t *testing.T, test func(t *testing.T, mark func() bool)) {
	rng, isMarking := rand.New(rand.NewPCG(3, 4)), false
	inStreaks := func() bool {
		if rng.IntN(8) == 0 {
			isMarking = !isMarking
		}
		return isMarking
	}
	for name, mark := range map[string]func() bool{"unmarked": func() bool { return false }, "marked": inStreaks} {
		t.Run(name, func(t *testing.T) {
			t.Parallel()
			test(t, mark)
		})
	}
}

// The numbers are few, so that ties are common, and some would change if they lost bits or gained a
// sign on their way through cgo.
func TestCrowdedRunGivesTheModelsAnswers(t *testing.T) { withAndWithoutMarks(t, crowdedRun) }

func crowdedRun(t *testing.T, mark func() bool) {
	ids := []ID{0, 1, 2, 1 << 32, 1<<32 + 1, 1 << 63, math.MaxUint64}
	jobs := []uint64{0, 1, 2, 3, 4, 1 << 32, 1 << 63, math.MaxUint64 - 1, math.MaxUint64}
	amounts := []uint64{0, 1, 2, 3, 1 << 32, 1 << 63, math.MaxUint64 - 1, math.MaxUint64}
	for _, patience := range []uint32{0, 1, 2, 7, 1 << 16, math.MaxUint32} {
		t.Run(fmt.Sprint("patience ", patience), func(t *testing.T) {
			b, err := deadlock.New(patience)
			if err != nil {
				t.Fatal(err)
			}
			defer b.Close()
			m := newModel(patience)
			rng := rand.New(rand.NewPCG(1, uint64(patience)))
			seen := map[string]int{}

			for range 120_000 {
				id := pick(rng, ids...)
				switch roll := rng.IntN(20); {
				case roll == 0:
					err = b.StopWaiting(id)
					m.stopWaiting(id)
				case roll == 1 || m.aborted[id] && roll > 3:
					err = b.Finish(id)
					m.finish(id)
				default:
					waiter := deadlock.Transaction{
						ID:   id,
						Job:  pick(rng, jobs...),
						Work: pick(rng, amounts...),
						// These wrap around at the two ends, to the other extreme.
						Retries:    pick(rng, 0, 0, 0, patience-2, patience-1, patience, patience+1),
						Background: mark(),
					}
					var holders []ID
					for range rng.IntN(5) {
						holders = append(holders, pick(rng, ids...))
					}
					seen[checkWait(t, b, m, waiter, holders)]++
				}

				idle, idleErr := b.IsIdle()
				if err := errors.Join(err, idleErr); err != nil || idle != (len(m.reports)+len(m.aborted) == 0) {
					t.Fatalf("IsIdle() = %v, with the error %v, in %+v", idle, err, *m)
				}
			}

			t.Log(seen)
			kinds := []string{"no victim", "one victim", "several victims",
				deadlock.ErrAlreadyAborted.Error(), deadlock.ErrWaitsOnItself.Error(), deadlock.ErrNoJob.Error()}
			if patience > 0 { // Otherwise everyone is protected.
				kinds = append(kinds, "the waiter alone")
			}
			for _, kind := range kinds {
				if seen[kind] < 10 {
					t.Errorf("%q came up only %d times", kind, seen[kind])
				}
			}
		})
	}
}

// A crowded run's loops are short, and seldom share anyone but the waiter. Here each transaction
// waits on some of the next few, so the loops that 0 closes keep parting and meeting again.
func TestBraidedLoopsGiveTheModelsAnswers(t *testing.T) { withAndWithoutMarks(t, braidedLoops) }

func braidedLoops(t *testing.T, mark func() bool) {
	rng := rand.New(rand.NewPCG(1, 2))
	seen := map[string]int{}
	for range 10_000 {
		patience, size := rng.Uint32N(5), 4+rng.IntN(10)
		b, err := deadlock.New(patience)
		if err != nil {
			t.Fatal(err)
		}
		m := newModel(patience)
		for id := size - 1; id >= 0; id-- {
			var holders []ID
			for range 1 + rng.IntN(3) {
				holders = append(holders, ID(min(id+1+rng.IntN(3), size)%size))
			}
			waiter := deadlock.Transaction{ID: ID(id), Job: 1 + rng.Uint64N(3), Work: rng.Uint64N(8), Retries: rng.Uint32N(4), Background: mark()}
			seen[checkWait(t, b, m, waiter, holders)]++
		}
		b.Close()
	}

	t.Log(seen)
	for _, kind := range []string{"one victim", "several victims", "the waiter alone", "another alone"} {
		if seen[kind] < 10 {
			t.Errorf("%q came up only %d times", kind, seen[kind])
		}
	}
}

// The same braids with queues. Those that stay on record are tangled again and again, so that they use
// up their patience. The IDs and Jobs would change order if they gained a sign.
func TestBraidedQueuesGiveTheModelsAnswers(t *testing.T) { withAndWithoutMarks(t, braidedQueues) }

func braidedQueues(t *testing.T, mark func() bool) {
	rng := rand.New(rand.NewPCG(1, 2))
	seen := map[string]int{}
	for range 2000 {
		patience, size := rng.Uint32N(4), 4+rng.IntN(8)
		b, err := deadlock.New(patience)
		if err != nil {
			t.Fatal(err)
		}
		m := newModel(patience)
		name := func(place int) ID { return ID(min(place, size)%size) << 60 }
		for range 5 {
			err = errors.Join(err, b.StopWaiting(0))
			m.stopWaiting(0)
			for place := size - 1; place >= 0; place-- {
				id := name(place)
				if _, isWaiting := m.reports[id]; !isWaiting && place > 0 || m.aborted[id] {
					err = errors.Join(err, b.Finish(id))
					m.finish(id)
				} else if rng.IntN(3) == 0 {
					continue
				} else if rng.IntN(8) == 0 {
					err = errors.Join(err, b.StopWaiting(id))
					m.stopWaiting(id)
				}

				var lists [2][]ID
				list := rng.IntN(2)
				for range 1 + rng.IntN(4) {
					lists[list] = append(lists[list], name(place+1+rng.IntN(4)))
					list = pick(rng, list, list, list, 1-list)
				}
				waiter := deadlock.Transaction{ID: id, Job: pick[uint64](rng, 1, 2, 1<<63), Work: rng.Uint64N(8), Retries: rng.Uint32N(4), Background: mark()}
				if rng.IntN(10) == 0 {
					checkWait(t, b, m, waiter, lists[0])
				} else {
					seen[checkQueued(t, b, m, waiter, lists[0], lists[1])]++
				}
			}
		}
		if err != nil {
			t.Fatal(err)
		}
		b.Close()
	}

	t.Log(seen)
	for _, passes := range []string{"no pass", "one pass", "several passes"} {
		for _, aborts := range []string{"no victim", "one victim", "several victims"} {
			if kind := passes + ", " + aborts; seen[kind] < 10 {
				t.Errorf("%q came up only %d times", kind, seen[kind])
			}
		}
	}
}
