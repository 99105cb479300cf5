import ./fixtures { working }

// Returns a breaker in which 1 and 2 have deadlocked, and 1 has been named.
fn after_deadlock() -> Breaker {
  var breaker = Breaker(3)
  expect breaker.wait(working(1, 5), [2]).is_empty()
  expect breaker.wait(working(2, 9), [1]) == [Abort { victim: 1, chain: [2, 1] }]
  breaker
}

test "a wait that has stopped, been replaced or lost its holder closes no loop" {
  var breaker = Breaker(3)
  expect breaker.wait(working(1, 5), [2]).is_empty()
  match each(0..4) {
    0 => breaker.stop_waiting(1)
    1 => breaker.finish(1)
    2 => breaker.finish(2)  // The 2 below is a retry with the same id.
    else => { expect breaker.wait(working(1, 5), [3]).is_empty() }
  }

  expect breaker.wait(working(2, 9), [1]).is_empty()
}

test "a wait goes on when one of its holders finishes, or another stops waiting" {
  var breaker = Breaker(3)
  expect breaker.wait(working(1, 5), [2, 3]).is_empty()
  breaker.finish(3)
  breaker.stop_waiting(2)
  expect breaker.wait(working(2, 9), [1]) == [Abort { victim: 1, chain: [2, 1] }]
}

test "a wait is for all that it names, though one of them is free or has finished" {
  var breaker = Breaker(3)
  expect breaker.wait(working(1, 0), [2, 3]).is_empty()
  if each(false, true) { breaker.finish(3) }
  expect breaker.wait(working(2, 0), [1]) == [Abort { victim: 2, chain: [2, 1] }]
}

test "the cheapest of each loop go, though another group would lose less" {
  var breaker = Breaker(3)
  for id in u64(4)..=6 { expect breaker.wait(working(id, 10), [1]).is_empty() }

  for id in u64(2)..=3 { expect breaker.wait(working(id, 11), [4, 5, 6]).is_empty() }

  aborts = breaker.wait(working(1, 31), [2, 3])
  expect aborts.map(abort => abort.victim).sorted() == [4, 5, 6]
}

test "a victim can't wait again until it has finished" {
  var breaker = after_deadlock()
  breaker.stop_waiting(1)
  expect breaker.wait(working(1, 99), [2]) fails :already_aborted
  breaker.finish(1)
  expect breaker.wait(working(1, 99), [2]).is_empty()
}

test "a victim that's rolling back can be waited on, and isn't named twice" {
  var breaker = after_deadlock()
  expect breaker.wait(working(2, 9), [1]).is_empty()
  expect breaker.wait(working(3, 9), [1, 2]).is_empty()
}

test "a wait on oneself is refused, and the earlier wait stands" {
  var breaker = Breaker(3)
  expect breaker.wait(working(1, 5), [2]).is_empty()
  expect breaker.wait(working(1, 5), [3, 1]) fails :waits_on_itself
  expect breaker.wait(working(2, 9), [1]).size == 1
}

test "a wait with no job is refused, whatever the patience, its retries and its holders" {
  var breaker = Breaker(each(u32(0), 3, u32.max_value()))
  waiter = Transaction { id: 1, job: 0, work: 5, retries: each(u32(0), 3, u32.max_value()) }
  holders: List<Id> = if each(true, false) { [2] } else { [] }
  expect breaker.wait(waiter, holders) fails :no_job
  expect breaker.is_idle()
}

test "nothing is kept once everyone has finished" {
  var breaker = after_deadlock()
  breaker.finish(2)
  expect not breaker.is_idle()
  breaker.finish(1)
  expect breaker.is_idle()
}

test "a cheap job that meets a costly newcomer every time only loses until it's protected" {
  var breaker = Breaker(3), retries: u32 = 0
  for rival in u64(1)..50 {
    expect breaker.wait(Transaction { id: 100, job: 100, work: 0, retries }, [rival]).is_empty()
    [abort] = breaker.wait(Transaction { id: rival, job: rival, work: u64.max_value() }, [100])
      else panic("one loop has one victim")

    if abort.victim == 100 { retries += 1 }
    breaker.finish(100)
    breaker.finish(rival)
  }

  expect retries == 3
}

test "two protected jobs don't take turns to abort each other" {
  var breaker = Breaker(3)
  for round in u32(0)..10 {
    older = Transaction { id: 2 * round + 11, job: 1, work: 0, retries: 3 }
    younger = Transaction { id: 2 * round + 10, job: 2, work: 99, retries: 3 + round }
    expect breaker.wait(older, [younger.id]).is_empty()
    expect breaker.wait(younger, [older.id]).map(abort => abort.victim) == [younger.id]
    breaker.finish(older.id)
    breaker.finish(younger.id)
  }
}
