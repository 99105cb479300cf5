import ./fixtures { Wait, graph_of, waiting }
import ./search

// The last wait is the new one.
fn aborts_for(waits: [Wait]) -> List<Abort> {
  (graph, waiter) = (graph_of(waits), waits[waits.size - 1].waiter.id)
  choose(graph, Policy { patience: 3 }, waiter, search.suspects(graph, waiter))
}

test "waits that only meet again further on aren't a loop" {
  expect aborts_for([
    waiting(2, [4], work: 1),
    waiting(3, [4], work: 1),
    waiting(0, [1], work: 1),
    waiting(1, [2, 3], work: 1),
  ]).is_empty()
}

test "the cheapest in the loop goes, whether or not it closed it" {
  expect aborts_for([waiting(1, [2], work: 5), waiting(2, [1], work: 9)])
    == [Abort { victim: 1, chain: [2, 1] }]
  expect aborts_for([waiting(1, [2], work: 9), waiting(2, [1], work: 5)])
    == [Abort { victim: 2, chain: [2, 1] }]
  expect aborts_for([waiting(1, [2], work: 9), waiting(2, [3], work: 5), waiting(3, [1], work: 7)])
    == [Abort { victim: 2, chain: [3, 1, 2] }]
}

test "a cheaper bystander is left alone, whether it waits on the loop or the loop waits on it" {
  expect aborts_for([
    waiting(7, [1], work: 0),
    waiting(8, [9], work: 0),
    waiting(1, [2, 8], work: 50),
    waiting(2, [8, 1], work: 60),
  ]) == [Abort { victim: 1, chain: [2, 1] }]
}

test "a wait that closes two loops breaks both" {
  expect aborts_for([
    waiting(1, [3], work: 1),
    waiting(2, [3], work: 2),
    waiting(3, [1, 2], work: 50),
  ]) == [Abort { victim: 2, chain: [3, 2] }, Abort { victim: 1, chain: [3, 1] }]
}

test "the cheapest of one loop is spared if the other loop's abort breaks both" {
  expect aborts_for([
    waiting(1, [3], work: 1),
    waiting(2, [3], work: 90),
    waiting(3, [4], work: 10),
    waiting(4, [1, 2], work: 50),
  ]) == [Abort { victim: 3, chain: [4, 2, 3] }]
}

test "two victims' loops may share the rest of their way" {
  expect aborts_for([
    waiting(1, [3], work: 1),
    waiting(2, [3], work: 2),
    waiting(3, [4], work: 90),
    waiting(4, [1, 2], work: 50),
  ]) == [Abort { victim: 2, chain: [4, 2, 3] }, Abort { victim: 1, chain: [4, 1, 3] }]
}

test "the waiter goes alone if that loses no more work than several others would" {
  expect aborts_for([
    waiting(1, [3], work: 6),
    waiting(2, [3], work: 7),
    waiting(3, [1, 2], work: 13),
  ]) == [Abort { victim: 3, chain: [3, 2] }]
  expect aborts_for([
    waiting(1, [3], work: 6),
    waiting(2, [3], work: 7),
    waiting(3, [1, 2], work: 14),
  ]).size == 2
}

test "a protected waiter doesn't go in place of others" {
  expect aborts_for([
    waiting(1, [3], work: 6),
    waiting(2, [3], work: 7),
    waiting(3, [1, 2], work: 8, retries: 3),
  ]).size == 2
}

test "the victims' work may add up to more than 64 bits" {
  most = u64.max_value()
  expect aborts_for([
    waiting(1, [3], work: most - 1),
    waiting(2, [3], work: most - 1),
    waiting(3, [1, 2], work: most),
  ]) == [Abort { victim: 3, chain: [3, 1] }]
}

// 4 waits on the writer 3, which waits on the readers 1 and 2. They both wait on 4.
test "a cheap one that's in every loop goes, in place of a costly waiter or of several others" {
  (work, retries) = (each(u64(20), 21), each(u32(0), 3))
  expect aborts_for([
    waiting(1, [4], work: 10),
    waiting(2, [4], work: 10),
    waiting(3, [1, 2], work: 11),
    waiting(4, [3], work: work, retries: retries),
  ]) == [Abort { victim: 3, chain: [4, 3, 1] }]
}

// 2, 3 and 4 are queued behind 1, and each lists the nearest first.
test "a chain doesn't wind through a queue" {
  expect aborts_for([
    waiting(1, [5], work: 9),
    waiting(2, [1], work: 8),
    waiting(3, [2, 1], work: 7),
    waiting(4, [3, 2, 1], work: 1),
    waiting(5, [4], work: 50),
  ]) == [Abort { victim: 4, chain: [5, 4, 1] }]
}
