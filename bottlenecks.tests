import ./policy { Transaction }

// Returns what's found in the loop 0 -> 1 -> 2 -> 3 -> 4 -> 0, with some other waits added.
fn found_with(others: [(Id, Id)]) -> List<Id> {
  var graph = WaitGraph()
  for id in u64(0)..5 {
    graph.set_waits(Transaction { id, job: 1, work: 0 }, [(id + 1) % 5])
  }

  for (id, holder) in others {
    graph.set_waits(Transaction { id, job: 1, work: 0 }, graph.blockers_of(id).keys() + [holder])
  }

  find(graph, [0, 1, 2, 3, 4])
}

test "a wait that leads nowhere rules nobody out" {
  expect found_with([(1, 7), (7, 8)]) == [0, 1, 2, 3, 4]
}

test "a shortcut or a detour rules out just those that it passes" {
  expect found_with([(0, 2)]) == [0, 2, 3, 4]
  expect found_with([(1, 7), (7, 8), (8, 4)]) == [0, 1, 4]
  expect found_with([(2, 7), (7, 0)]) == [0, 1, 2]
}

test "detours may meet end to end, overlap or lie inside each other" {
  expect found_with([(0, 2), (2, 4)]) == [0, 2, 4]
  expect found_with([(0, 2), (1, 3)]) == [0, 3, 4]
  expect found_with([(0, 4), (1, 3)]) == [0, 4]
}
