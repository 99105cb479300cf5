import ./policy { Transaction }
import ./search

// Each row has a transaction's id, its job, its holders and those ahead of it. The last row's wait
// is the new one.
fn passes_for(rows: [(Id, u64, List<Id>, List<Id>)]) -> List<Pass> {
  var graph = WaitGraph()
  for (id, job, holders, ahead) in rows {
    graph.set_queued_waits(Transaction { id, job, work: 0 }, holders, ahead)
  }

  waiter = rows[rows.size - 1].0
  choose(graph, Policy { patience: 3 }, waiter, search.suspects(graph, waiter))
}

test "the lowest job passes first, and then the lowest id" {
  passes = passes_for([
    (2, 1, [1], []),
    (3, 9, [], [2]),
    (5, 8, [], [2]),
    (4, 8, [], [2]),
    (1, 1, [3, 4, 5], []),
  ])
  expect passes.map(pass => pass.passer) == [4, 5, 3]
}

test "one that the waiter leads to doesn't pass unless it leads back" {
  expect passes_for([(8, 1, [9], []), (7, 1, [], [8]), (2, 1, [1], []), (1, 1, [2, 7], [])])
    .is_empty()
}

// 3 and 4 conflict, and each is in a loop of its own by way of 2.
test "a passer stops those ahead of it and those behind it from passing" {
  job = each(u64(4), 6)
  passes = passes_for([(2, 1, [1], []), (3, 5, [], [2]), (4, job, [], [2, 3]), (1, 1, [3, 4], [])])
  expect passes.map(pass => pass.passer) == [if job < 5 { Id(4) } else { 3 }]
}

test "a pass stands though a later one breaks its loop too, and no chain has an earlier passer" {
  passes = passes_for([
    (2, 9, [1], []),
    (3, 2, [], [2]),
    (4, 9, [3], []),
    (5, 1, [], [4]),
    (6, 9, [4], []),
    (1, 9, [5, 6], []),
  ])
  expect passes
    == [Pass { passer: 5, chain: [1, 5, 4, 3, 2] }, Pass { passer: 3, chain: [1, 6, 4, 3, 2] }]
}

test "nobody passes after the waiter has" {
  passes = passes_for([(2, 9, [1], []), (3, 2, [], [2]), (4, 9, [3], []), (1, 1, [], [4])])
  expect passes == [Pass { passer: 1, chain: [1, 4, 3, 2] }]
}

// 2, 3 and 4 are writers that hold nothing, and each lists the nearest first.
test "a chain doesn't wind through a queue" {
  passes = passes_for([
    (2, 1, [1], []),
    (3, 1, [1], [2]),
    (4, 1, [1], [3, 2]),
    (5, 1, [], [4, 3, 2]),
    (1, 1, [5], []),
  ])
  expect passes.map(pass => pass.chain.size) == [3]
}
