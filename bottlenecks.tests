import ./fixtures { graph_of, waiting }

// Returns what's found in the loop 0 -> 1 -> 2 -> 3 -> 4 -> 0, with some other waits added.
fn found_with(others: [(Id, Id)]) -> List<Id> {
  chain: List<Id> = [0, 1, 2, 3, 4]
  pairs = chain.map(id => (id, (id + 1) % 5)) + others
  waits =
    pairs.map(((id, _)) => waiting(id, pairs.filter(pair => pair.0 == id).map(pair => pair.1)))
  find(graph_of(waits), chain)
}

test "a wait that leads nowhere rules nobody out" {
  expect found_with([(1, 7), (7, 8)]) == [0, 1, 2, 3, 4]
}

test "a shortcut or a detour rules out just those that it passes" {
  expect found_with([(0, 2)]) == [0, 2, 3, 4]
  expect found_with([(1, 7), (7, 8), (8, 4)]) == [0, 1, 4]
  expect found_with([(2, 7), (7, 0)]) == [0, 1, 2]
}

test "detours may meet end to end, overlap or lie inside each other" {
  expect found_with([(0, 2), (2, 4)]) == [0, 2, 4]
  expect found_with([(0, 2), (1, 3)]) == [0, 3, 4]
  expect found_with([(0, 4), (1, 3)]) == [0, 4]
}
