package deadlock

import (
	"errors"
	"fmt"
	"testing"
)

func TestPassesComeWithAborts(t *testing.T) {
	b := newBreaker(t)
	waitQueued(t, b, Transaction{ID: 2, Job: 2}, []ID{1}, nil)
	waitQueued(t, b, Transaction{ID: 3, Job: 7, Work: 50}, nil, []ID{2})
	waitQueued(t, b, Transaction{ID: 4, Job: 6, Work: 50}, nil, []ID{2})
	waitQueued(t, b, Transaction{ID: 5, Job: 5, Work: 5}, []ID{1}, nil)
	passes, aborts := waitQueued(t, b, Transaction{ID: 1, Job: 1, Work: 40}, []ID{3, 4, 5}, nil)
	if got := fmt.Sprint(passes); got != "[let 4 pass to break 1 -> 4 -> 2 -> 1 let 3 pass to break 1 -> 3 -> 2 -> 1]" {
		t.Error(got)
	}
	expectAborts(t, aborts, "[abort 5 to break 1 -> 5 -> 1]")
}

func TestAQueuedWaitHasTheSameRefusalsInTheSameOrder(t *testing.T) {
	b := newBreaker(t)
	wait(t, b, Transaction{ID: 1, Job: 1}, 2)
	expectAborts(t, wait(t, b, Transaction{ID: 2, Job: 2}, 1), "[abort 2 to break 2 -> 1 -> 2]")
	for _, c := range []struct {
		id             ID
		holders, ahead []ID
		want           error
	}{
		{2, []ID{2}, []ID{2}, ErrAlreadyAborted},
		{3, []ID{3}, nil, ErrWaitsOnItself},
		{3, nil, []ID{1, 3}, ErrWaitsOnItself},
		{3, nil, []ID{1}, ErrNoJob},
	} {
		passes, aborts, err := b.WaitQueued(Transaction{ID: c.id}, c.holders, c.ahead)
		if !errors.Is(err, c.want) || passes != nil || aborts != nil {
			t.Errorf("%+v: got %v, %v, %v", c, passes, aborts, err)
		}
	}
}
