package deadlock_test

import (
	"fmt"
	"log"

	"deadlock"
)

func Example() {
	breaker, err := deadlock.New(3) // A job is protected after 3 retries. A crowd needs more.
	if err != nil {
		log.Fatal(err)
	}
	defer breaker.Close()

	wait := func(waiter deadlock.Transaction, holders ...deadlock.ID) {
		aborts, err := breaker.Wait(waiter, holders...)
		if err != nil {
			log.Fatal(err)
		}
		for _, abort := range aborts {
			fmt.Println(abort)
			// Roll abort.Victim back here, and then report that it has finished.
			if err := breaker.Finish(abort.Victim); err != nil {
				log.Fatal(err)
			}
		}
	}

	wait(deadlock.Transaction{ID: 1, Job: 1, Work: 40}, 2) // 1 waits on 2.
	wait(deadlock.Transaction{ID: 3, Job: 3, Work: 1}, 1)  // 3 is cheap, but only waits on 1.
	wait(deadlock.Transaction{ID: 2, Job: 2, Work: 90}, 1) // 2 waits on 1, which closes the loop.

	// Output: abort 1 to break 2 -> 1 -> 2
}

func ExampleBreaker_WaitQueued() {
	breaker, err := deadlock.New(3) // A wait can be passed in 3 calls.
	if err != nil {
		log.Fatal(err)
	}
	defer breaker.Close()

	queue := func(waiter deadlock.Transaction, holders, ahead []deadlock.ID) {
		passes, aborts, err := breaker.WaitQueued(waiter, holders, ahead)
		if err != nil {
			log.Fatal(err)
		}
		for _, pass := range passes {
			fmt.Println(pass) // Grant pass.Passer its lock here, before any other call.
		}
		for _, abort := range aborts {
			fmt.Println(abort) // Roll abort.Victim back, and then call Finish for it.
		}
	}

	queue(deadlock.Transaction{ID: 2, Job: 2}, []deadlock.ID{1}, nil) // A writer waits on the report 1.
	queue(deadlock.Transaction{ID: 3, Job: 3}, nil, []deadlock.ID{2}) // A reader queues behind it.
	queue(deadlock.Transaction{ID: 1, Job: 1}, []deadlock.ID{3}, nil) // The report needs the reader's row.

	// Output: let 3 pass to break 1 -> 3 -> 2 -> 1
}

func ExampleTransaction_background() {
	breaker, err := deadlock.New(3)
	if err != nil {
		log.Fatal(err)
	}
	defer breaker.Close()

	wait := func(waiter deadlock.Transaction, holders ...deadlock.ID) {
		aborts, err := breaker.Wait(waiter, holders...)
		if err != nil {
			log.Fatal(err)
		}
		for _, abort := range aborts {
			fmt.Println(abort) // Roll abort.Victim back, and then call Finish for it.
		}
	}

	wait(deadlock.Transaction{ID: 1, Job: 1, Work: 900, Background: true}, 2)
	wait(deadlock.Transaction{ID: 2, Job: 2, Work: 1}, 1)

	// Output: abort 1 to break 2 -> 1 -> 2
}
