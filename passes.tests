import ./fixtures { Wait, graph_of, waiting }
import ./search

// The last wait is the new one.
fn passes_for(waits: [Wait]) -> List<Pass> {
  (graph, waiter) = (graph_of(waits), waits[waits.size - 1].waiter.id)
  choose(graph, Policy { patience: 3 }, waiter, search.suspects(graph, waiter))
}

test "the lowest job passes first, and then the lowest id" {
  passes = passes_for([
    waiting(2, [1], job: 1),
    waiting(3, ahead: [2], job: 9),
    waiting(5, ahead: [2], job: 8),
    waiting(4, ahead: [2], job: 8),
    waiting(1, [3, 4, 5]),
  ])
  expect passes.map(pass => pass.passer) == [4, 5, 3]
}

test "one that the waiter leads to doesn't pass unless it leads back" {
  expect passes_for([
    waiting(8, [9], job: 1),
    waiting(7, ahead: [8], job: 1),
    waiting(2, [1], job: 1),
    waiting(1, [2, 7]),
  ]).is_empty()
}

// 3 and 4 conflict, and each is in a loop of its own by way of 2.
test "a passer stops those ahead of it and those behind it from passing" {
  job = each(u64(4), 6)
  passes = passes_for([
    waiting(2, [1], job: 1),
    waiting(3, ahead: [2], job: 5),
    waiting(4, ahead: [2, 3], job: job),
    waiting(1, [3, 4]),
  ])
  expect passes.map(pass => pass.passer) == [if job < 5 { Id(4) } else { 3 }]
}

test "a pass stands though a later one breaks its loop too, and no chain has an earlier passer" {
  passes = passes_for([
    waiting(2, [1], job: 9),
    waiting(3, ahead: [2], job: 2),
    waiting(4, [3], job: 9),
    waiting(5, ahead: [4], job: 1),
    waiting(6, [4], job: 9),
    waiting(1, [5, 6], job: 9),
  ])
  expect passes
    == [Pass { passer: 5, chain: [1, 5, 4, 3, 2] }, Pass { passer: 3, chain: [1, 6, 4, 3, 2] }]
}

test "nobody passes after the waiter has" {
  passes = passes_for([
    waiting(2, [1], job: 9),
    waiting(3, ahead: [2], job: 2),
    waiting(4, [3], job: 9),
    waiting(1, ahead: [4]),
  ])
  expect passes == [Pass { passer: 1, chain: [1, 4, 3, 2] }]
}

// 2, 3 and 4 are writers that hold nothing, and each lists the nearest first.
test "a chain doesn't wind through a queue" {
  passes = passes_for([
    waiting(2, [1], job: 1),
    waiting(3, [1], ahead: [2], job: 1),
    waiting(4, [1], ahead: [3, 2], job: 1),
    waiting(5, ahead: [4, 3, 2], job: 1),
    waiting(1, [5]),
  ])
  expect passes.map(pass => pass.chain.size) == [3]
}
