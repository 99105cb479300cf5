import ./search

// Each row has a transaction's id, its work and whom it waits on. The last row's wait is the new
// one, and has the given retries.
fn aborts_for(rows: [(Id, u64, List<Id>)], retries: u32 = 0) -> List<Abort> {
  var graph = WaitGraph()
  for (id, work, holders) in rows[..rows.size - 1] {
    graph.set_waits(Transaction { id, job: 1, work }, holders)
  }

  (id, work, holders) = rows[rows.size - 1]
  graph.set_waits(Transaction { id, job: 1, work, retries }, holders)
  choose(graph, Policy { patience: 3 }, id, search.suspects(graph, id))
}

test "waits that only meet again further on aren't a loop" {
  expect aborts_for([(2, 1, [4]), (3, 1, [4]), (0, 1, [1]), (1, 1, [2, 3])]).is_empty()
}

test "the cheapest in the loop goes, whether or not it closed it" {
  expect aborts_for([(1, 5, [2]), (2, 9, [1])]) == [Abort { victim: 1, chain: [2, 1] }]
  expect aborts_for([(1, 9, [2]), (2, 5, [1])]) == [Abort { victim: 2, chain: [2, 1] }]
  expect aborts_for([(1, 9, [2]), (2, 5, [3]), (3, 7, [1])])
    == [Abort { victim: 2, chain: [3, 1, 2] }]
}

test "a cheaper bystander is left alone, whether it waits on the loop or the loop waits on it" {
  expect aborts_for([(7, 0, [1]), (8, 0, [9]), (1, 50, [2, 8]), (2, 60, [8, 1])])
    == [Abort { victim: 1, chain: [2, 1] }]
}

test "a wait that closes two loops breaks both" {
  expect aborts_for([(1, 1, [3]), (2, 2, [3]), (3, 50, [1, 2])])
    == [Abort { victim: 2, chain: [3, 2] }, Abort { victim: 1, chain: [3, 1] }]
}

test "the cheapest of one loop is spared if the other loop's abort breaks both" {
  expect aborts_for([(1, 1, [3]), (2, 90, [3]), (3, 10, [4]), (4, 50, [1, 2])])
    == [Abort { victim: 3, chain: [4, 2, 3] }]
}

test "two victims' loops may share the rest of their way" {
  expect aborts_for([(1, 1, [3]), (2, 2, [3]), (3, 90, [4]), (4, 50, [1, 2])])
    == [Abort { victim: 2, chain: [4, 2, 3] }, Abort { victim: 1, chain: [4, 1, 3] }]
}

test "the waiter goes alone if that loses no more work than several others would" {
  expect aborts_for([(1, 6, [3]), (2, 7, [3]), (3, 13, [1, 2])])
    == [Abort { victim: 3, chain: [3, 2] }]
  expect aborts_for([(1, 6, [3]), (2, 7, [3]), (3, 14, [1, 2])]).size == 2
}

test "a protected waiter doesn't go in place of others" {
  expect aborts_for([(1, 6, [3]), (2, 7, [3]), (3, 8, [1, 2])], retries: 3).size == 2
}

test "the victims' work may add up to more than 64 bits" {
  most = u64.max_value()
  expect aborts_for([(1, most - 1, [3]), (2, most - 1, [3]), (3, most, [1, 2])])
    == [Abort { victim: 3, chain: [3, 1] }]
}

// 4 waits on the writer 3, which waits on the readers 1 and 2. They both wait on 4.
test "a cheap one that's in every loop goes, in place of a costly waiter or of several others" {
  (work, retries) = (each(u64(20), 21), each(u32(0), 3))
  expect aborts_for([(1, 10, [4]), (2, 10, [4]), (3, 11, [1, 2]), (4, work, [3])], retries)
    == [Abort { victim: 3, chain: [4, 3, 1] }]
}

// 2, 3 and 4 are queued behind 1, and each lists the nearest first.
test "a chain doesn't wind through a queue" {
  expect aborts_for([(1, 9, [5]), (2, 8, [1]), (3, 7, [2, 1]), (4, 1, [3, 2, 1]), (5, 50, [4])])
    == [Abort { victim: 4, chain: [5, 4, 1] }]
}
