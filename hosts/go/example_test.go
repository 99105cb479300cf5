package deadlock_test

import (
	"fmt"
	"log"

	"deadlock"
)

func Example() {
	breaker, err := deadlock.New(3) // A job is protected after 3 retries.
	if err != nil {
		log.Fatal(err)
	}
	defer breaker.Close()

	wait := func(waiter deadlock.Transaction, holders ...deadlock.ID) {
		aborts, err := breaker.Wait(waiter, holders...)
		if err != nil {
			log.Fatal(err)
		}
		for _, abort := range aborts {
			fmt.Println(abort)
			// Roll abort.Victim back here, and then report that it has finished.
			if err := breaker.Finish(abort.Victim); err != nil {
				log.Fatal(err)
			}
		}
	}

	wait(deadlock.Transaction{ID: 1, Job: 1, Work: 40}, 2)
	wait(deadlock.Transaction{ID: 3, Job: 3, Work: 1}, 1)  // Cheap, but only queued behind 1.
	wait(deadlock.Transaction{ID: 2, Job: 2, Work: 90}, 1) // This closes the loop.

	// Output: abort 1 to break 2 -> 1 -> 2
}
