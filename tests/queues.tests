// Worked cases of queued waits, with each answer written as its log lines.

import deadlock { Breaker, Id, Transaction }
import /fixtures { working }
import ./helpers { plain, queued }

// The writer 2 waits on the holder 1, and the reader 3 is queued behind the writer.
fn opening(patience: u32 = 3) -> Breaker {
  var breaker = Breaker(patience)
  expect queued(edit breaker, working(2, 0), [1], []).is_empty()
  expect queued(edit breaker, working(3, 50), [], [2]).is_empty()
  breaker
}

fn after_pass(patience: u32 = 3) -> Breaker {
  var breaker = opening(patience)
  expect queued(edit breaker, working(1, 40), [3], []) == ["let 3 pass to break 1 -> 3 -> 2 -> 1"]
  breaker
}

test "a reader passes a writer, even one that's protected or made a plain wait" {
  var breaker = Breaker(3)
  writer = Transaction { ..working(2, 0), retries: each(u32(0), 3) }
  if each(true, false) {
    expect queued(edit breaker, writer, [1], []).is_empty()
  } else {
    expect plain(edit breaker, writer, [1]).is_empty()
  }

  expect queued(edit breaker, working(3, 50), [], [2]).is_empty()
  expect queued(edit breaker, working(1, 40), [3], []) == ["let 3 pass to break 1 -> 3 -> 2 -> 1"]
}

test "a plain wait only aborts" {
  var breaker = opening()
  expect plain(edit breaker, working(1, 40), [3]) == ["abort 2 to break 1 -> 3 -> 2 -> 1"]
}

test "with no patience, nobody is passed" {
  var breaker = opening(0)
  expect queued(edit breaker, working(1, 40), [3], []) == ["abort 3 to break 1 -> 3 -> 2 -> 1"]
}

test "one that was passed waits on the passer, though it never named it" {
  var breaker = after_pass()
  breaker.finish(1)
  expect queued(edit breaker, working(3, 60), [2], []) == ["abort 2 to break 3 -> 2 -> 3"]
  breaker.finish(2)
  breaker.finish(3)
  expect breaker.is_idle()
}

test "an upgrade passes, unless the one ahead is also a holder" {
  var breaker = Breaker(3)
  expect queued(edit breaker, working(2, 0), [1], []).is_empty()
  match each(0..3) {
    0 => {
      expect queued(edit breaker, working(1, 40), [], [2]) == ["let 1 pass to break 1 -> 2 -> 1"]
    }
    1 => {
      expect queued(edit breaker, working(1, 40), [2], [2]) == ["abort 2 to break 1 -> 2 -> 1"]
    }
    else => {
      expect queued(edit breaker, working(1, 40), [], [1, 2]) fails :waits_on_itself
    }
  }
}

test "a holder outside the loop stops a pass until it finishes" {
  var breaker = Breaker(3)
  expect queued(edit breaker, working(2, 0), [1], []).is_empty()
  expect queued(edit breaker, working(3, 50), [9], [2]).is_empty()
  if each(true, false) {
    expect queued(edit breaker, working(1, 40), [3], []) == ["abort 2 to break 1 -> 3 -> 2 -> 1"]
  } else {
    breaker.finish(9)
    expect queued(edit breaker, working(1, 40), [3], []) == ["let 3 pass to break 1 -> 3 -> 2 -> 1"]
  }
}

test "one that was ahead is a holder once it has stopped waiting" {
  var breaker = opening()
  breaker.finish(1)
  breaker.stop_waiting(2)
  expect queued(edit breaker, working(2, 10), [3], []) == ["abort 2 to break 2 -> 3 -> 2"]
}

test "one that's named as ahead before it waits is a holder" {
  var breaker = Breaker(3)
  expect queued(edit breaker, working(3, 50), [], [2]).is_empty()
  expect queued(edit breaker, working(2, 0), [1], []).is_empty()
  expect queued(edit breaker, working(1, 40), [3], []) == ["abort 2 to break 1 -> 3 -> 2 -> 1"]
}

test "patience that's used up stays so on a new report, and comes back with a new wait" {
  var breaker = after_pass(1)
  breaker.finish(3)
  has_stopped = each(true, false)
  if has_stopped { breaker.stop_waiting(2) }
  expect queued(edit breaker, working(2, 0), [1], []).is_empty()
  expect queued(edit breaker, working(4, 50), [], [2]).is_empty()

  action = if has_stopped { "let 4 pass" } else { "abort 2" }
  expect queued(edit breaker, working(1, 40), [4], []) == ["{action} to break 1 -> 4 -> 2 -> 1"]
}

test "several passes in one call count once, and the loop that's left gets an abort" {
  var breaker = Breaker(1)
  expect queued(edit breaker, working(2, 0), [1], []).is_empty()
  expect queued(edit breaker, Transaction { id: 3, job: 7, work: 50 }, [], [2]).is_empty()
  expect queued(edit breaker, Transaction { id: 4, job: 6, work: 50 }, [], [2]).is_empty()
  expect queued(edit breaker, working(5, 5), [1], []).is_empty()
  expect queued(edit breaker, working(1, 40), [3, 4, 5], []) == [
    "let 4 pass to break 1 -> 4 -> 2 -> 1",
    "let 3 pass to break 1 -> 3 -> 2 -> 1",
    "abort 5 to break 1 -> 5 -> 1",
  ]
}

test "nobody passes that's no longer in a loop, or never was" {
  var breaker = opening()
  expect queued(edit breaker, working(4, 0), [3], []).is_empty()
  expect queued(edit breaker, working(5, 50), [], [4]).is_empty()
  expect queued(edit breaker, Transaction { id: 6, job: 1, work: 0 }, [], [2]).is_empty()
  expect queued(edit breaker, working(1, 40), [5], [])
    == ["let 3 pass to break 1 -> 5 -> 4 -> 3 -> 2 -> 1"]
}

test "a victim that was ahead is a holder until it finishes" {
  var breaker = Breaker(3)
  expect queued(edit breaker, working(2, 0), [1], []).is_empty()
  expect queued(edit breaker, working(9, 0), [8], []).is_empty()
  expect queued(edit breaker, working(3, 50), [], [2, 9]).is_empty()
  expect queued(edit breaker, working(8, 5), [9], []) == ["abort 9 to break 8 -> 9 -> 8"]
  has_finished = each(false, true)
  if has_finished { breaker.finish(9) }

  action = if has_finished { "let 3 pass" } else { "abort 2" }
  expect queued(edit breaker, working(1, 40), [3], []) == ["{action} to break 1 -> 3 -> 2 -> 1"]
}

test "a plain wait makes a holder of one that was ahead, until the next queued wait" {
  var breaker = opening()
  expect plain(edit breaker, working(3, 50), [2]).is_empty()
  queues_again = each(false, true)
  if queues_again {
    expect queued(edit breaker, working(3, 50), [], [2]).is_empty()
  }

  action = if queues_again { "let 3 pass" } else { "abort 2" }
  expect queued(edit breaker, working(1, 40), [3], []) == ["{action} to break 1 -> 3 -> 2 -> 1"]
}

test "a refused wait, or a stranger that stops and finishes, leaves a queue as it was" {
  var breaker = opening()
  expect breaker.wait_queued(Transaction { ..working(3, 0), job: 0 }, [2], []) fails :no_job
  breaker.stop_waiting(77)
  breaker.finish(77)
  expect queued(edit breaker, working(1, 40), [3], []) == ["let 3 pass to break 1 -> 3 -> 2 -> 1"]
}

test "one that was passed and reports again only waits on the passer if it names it" {
  var breaker = after_pass()
  names_passer = each(true, false)
  holders: List<Id> = if names_passer { [1, 3] } else { [1] }
  expect queued(edit breaker, working(2, 0), holders, []).is_empty()
  breaker.finish(1)

  answer: List<Text> = if names_passer { ["abort 2 to break 3 -> 2 -> 3"] } else { [] }
  expect queued(edit breaker, working(3, 60), [2], []) == answer
}
