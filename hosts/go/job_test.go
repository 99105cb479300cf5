package deadlock

import "testing"

// playRound deadlocks a costly job that has lost every round so far with a cheap, protected
// newcomer. Both have new IDs. It returns the aborts, and the error of each wait.
func playRound(t *testing.T, b *Breaker, round, unluckyJob, rivalJob uint64) ([]Abort, [2]error) {
	rival := Transaction{ID: ID(2 * round), Job: rivalJob, Work: 1, Retries: 3}
	unlucky := Transaction{ID: rival.ID + 1, Job: unluckyJob, Work: 10_000, Retries: uint32(round - 1)}
	first, rivalErr := b.Wait(rival, unlucky.ID)
	second, unluckyErr := b.Wait(unlucky, rival.ID)
	must(t, b.Finish(rival.ID))
	must(t, b.Finish(unlucky.ID))
	return append(first, second...), [2]error{rivalErr, unluckyErr}
}

func TestAForgottenJobCannotMakeAJobLoseForever(t *testing.T) {
	for name, unluckyJob := range map[string]uint64{"all forget": 0, "only the rivals forget": 1} {
		t.Run(name, func(t *testing.T) {
			b, losses := newBreaker(t), 0
			for round := uint64(1); round <= 1000; round++ {
				aborts, _ := playRound(t, b, round, unluckyJob, 0)
				if len(aborts) > 0 && aborts[0].Victim == ID(2*round+1) {
					losses++
				}
			}
			if losses > 3 {
				t.Errorf("the oldest job lost %d of 1000 rounds, with a patience of 3", losses)
			}
		})
	}
}
