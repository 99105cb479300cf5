// Worked cases of background transactions, with each answer written as its log lines.

import deadlock { Breaker, Id, Transaction }
import /fixtures { working }
import ./helpers { plain, queued }

fn background(id: Id, work: u64) -> Transaction {
  Transaction { ..working(id, work), is_background: true }
}

// Reports some plain waits to a new breaker, and returns the answer to the last.
fn answer_to(waits: [(Transaction, List<Id>)]) -> List<Text> {
  var breaker = Breaker(3), answer = List<Text>()
  for (waiter, holders) in waits {
    expect answer.is_empty()
    answer = plain(edit breaker, waiter, holders)
  }

  answer.sorted()
}

test "a costly report goes before a cheap transfer, whichever closes the loop" {
  (report, transfer) = (background(1, 900), working(2, 1))
  expect answer_to([(report, [2]), (transfer, [1])]) == ["abort 1 to break 2 -> 1 -> 2"]
  expect answer_to([(transfer, [1]), (report, [2])]) == ["abort 1 to break 1 -> 2 -> 1"]
  expect answer_to([(working(1, 900), [2]), (transfer, [1])]) == ["abort 2 to break 2 -> 1 -> 2"]
}

test "of two reports the cheaper goes, and on a tie the younger" {
  (work, victim) = each((u64(70), 1), (u64(30), 2))
  expect answer_to([(background(1, 30), [2]), (background(2, work), [3]), (working(3, 5), [1])])
    == ["abort {victim} to break 3 -> 1 -> 2 -> 3"]
}

test "a report that's only a bystander is left alone" {
  expect answer_to([(background(3, 0), [1]), (working(1, 40), [2]), (working(2, 90), [1])])
    == ["abort 1 to break 2 -> 1 -> 2"]
}

test "the mark comes from the latest report" {
  (marked, unmarked, transfer) = (background(1, 900), working(1, 900), working(2, 1))
  expect answer_to([(marked, [2]), (unmarked, [2]), (transfer, [1])])
    == ["abort 2 to break 2 -> 1 -> 2"]
  expect answer_to([(unmarked, [2]), (marked, [2]), (transfer, [1])])
    == ["abort 1 to break 2 -> 1 -> 2"]
}

test "a refused report leaves the mark as it was" {
  var breaker = Breaker(3)
  expect plain(edit breaker, background(1, 900), [2]).is_empty()
  expect breaker.wait(Transaction { ..working(1, 900), job: 0 }, [2]) fails :no_job
  expect plain(edit breaker, working(2, 1), [1]) == ["abort 1 to break 2 -> 1 -> 2"]
}

test "a report passes if it may, and is aborted if it has a holder" {
  var breaker = Breaker(3)
  has_holder = each(false, true)
  holders: List<Id> = if has_holder { [9] } else { [] }
  expect queued(edit breaker, working(2, 0), [1], []).is_empty()
  expect queued(edit breaker, background(3, 50), holders, [2]).is_empty()
  action = if has_holder { "abort 3" } else { "let 3 pass" }
  expect queued(edit breaker, working(1, 40), [3], []) == ["{action} to break 1 -> 3 -> 2 -> 1"]
}

test "protection outranks the mark" {
  (retries, victim) = each((u32(3), 2), (u32(2), 1))
  expect answer_to([(Transaction { ..background(1, 0), retries }, [2]), (working(2, 50), [1])])
    == ["abort {victim} to break 2 -> 1 -> 2"]
}

test "a report that meets a new transfer every time only loses until it's protected" {
  var breaker = Breaker(3), report = background(1, 900)
  transfer_retries = each(u32(0), 3)
  for id in u64(2)..50 {
    expect breaker.wait(report, [id]).is_empty()
    [abort] = breaker.wait(Transaction { ..working(id, 1), retries: transfer_retries }, [1])
      else panic("one loop has one victim")

    if abort.victim == 1 { report.retries += 1 }
    breaker.finish(1)
    breaker.finish(id)
  }

  expect report.retries == 3
}

// 2 and 3 wait on 1, which then waits on both.
fn against_two_reports(closer: Transaction, work_of_each: u64 = 50) -> List<Text> {
  answer_to([
    (background(2, work_of_each), [1]),
    (background(3, work_of_each), [1]),
    (closer, [2, 3]),
  ])
}

const both_reports: List<Text> = ["abort 2 to break 1 -> 2 -> 1", "abort 3 to break 1 -> 3 -> 1"]

test "a transfer never goes in place of reports, even if nobody has done any work" {
  expect against_two_reports(working(1, 0), each(u64(50), 0)) == both_reports
}

test "a report goes in place of others if it has done no more work, and isn't protected" {
  expect against_two_reports(background(1, 100)) == ["abort 1 to break 1 -> 2 -> 1"]
  expect against_two_reports(background(1, 101)) == both_reports
  expect against_two_reports(Transaction { ..background(1, 100), retries: 3 }) == both_reports
}

test "a transfer that would go in place of both kinds is weighed against the transfers alone" {
  others: List<(Transaction, List<Id>)> = [
    (working(2, 10), [1]),
    (working(3, 10), [1]),
    (background(4, each(u64(500), 0, u64.max_value())), [1]),
  ]

  expect answer_to(others + [(working(1, 20), [2, 3, 4])]) == ["abort 1 to break 1 -> 2 -> 1"]
  expect answer_to(others + [(working(1, 21), [2, 3, 4])])
    == [2, 3, 4].map(id => "abort {id} to break 1 -> {id} -> 1")
}

test "one transfer and one report count as several victims" {
  expect answer_to([(working(2, 10), [1]), (background(3, 5), [1]), (working(1, 10), [2, 3])])
    == ["abort 1 to break 1 -> 2 -> 1"]
}

// 1 and 4 are both in every loop.
test "the candidate to go alone is a report, even if a transfer is cheaper" {
  expect answer_to([
    (background(2, 50), [1]),
    (background(3, 50), [1]),
    (background(4, 100), [2, 3]),
    (working(1, 0), [4]),
  ]) == ["abort 4 to break 1 -> 4 -> 2 -> 1"]
}
