import ./fixtures { working }

// A tie between two of these comes down to their ids.
fn of_one_job(transaction: Transaction) -> Transaction { Transaction { ..transaction, job: 1 } }

// Returns the id of the one that's aborted.
fn loser(a: Transaction, b: Transaction, patience: u32 = 3) -> Id {
  policy = Policy { patience }
  expect policy.rank(a) != policy.rank(b)
  if policy.rank(a) < policy.rank(b) { a.id } else { b.id }
}

test "the one with less work goes, even if it's older and has been retried" {
  expect loser(working(1, 5, retries: 2), working(2, 6)) == 1
}

test "equal work is settled by fewer retries, then the younger job, then the higher id" {
  expect loser(working(1, 5), working(2, 5, retries: 1)) == 1
  expect loser(Transaction { id: 1, job: 9, work: 5 }, Transaction { id: 2, job: 8, work: 5 }) == 1
  expect loser(of_one_job(working(1, 5)), of_one_job(working(2, 5))) == 2
}

test "a protected job outlasts any amount of work" {
  unlucky = Transaction { id: 9, job: 9, work: 0, retries: 3 }
  expect loser(unlucky, working(0, u64.max_value(), retries: 2)) == 0
}

test "of two protected jobs the younger goes, whatever their work and retries" {
  older = Transaction { id: 8, job: 1, work: 0, retries: 3 }
  younger = Transaction { id: 7, job: 2, work: u64.max_value(), retries: u32.max_value() }
  expect loser(older, younger) == 7
}

test "with no patience, the younger job always goes" {
  expect loser(working(1, 0), working(2, 100), patience: 0) == 2
  expect loser(of_one_job(working(1, 0)), of_one_job(working(2, 100)), patience: 0) == 2
}

fn marked(transaction: Transaction, is_background: Bool = true) -> Transaction {
  Transaction { ..transaction, is_background }
}

test "a background one goes before an ordinary one, whatever their work, retries and age" {
  expect loser(marked(working(1, u64.max_value(), retries: 2)), working(2, 0)) == 1
}

test "two background ones are in the same order as two ordinary ones" (
  a: Transaction,
  b: Transaction,
  patience: u32,
) {
  policy = Policy { patience }
  expect (policy.rank(marked(a)) < policy.rank(marked(b)))
    == (policy.rank(marked(a, false)) < policy.rank(marked(b, false)))
}

test "a protected background job outlasts an unprotected one of any age, and any younger one" {
  report = Transaction { id: 5, job: 5, work: 0, retries: 3, is_background: true }
  expect loser(report, Transaction { id: 1, job: each(u64(1), 9), work: 99, retries: 2 }) == 1
  expect loser(report, Transaction { id: 1, job: 9, work: 99, retries: 3 }) == 1
  expect loser(report, Transaction { id: 1, job: 1, work: 0, retries: 3 }) == 5
}
