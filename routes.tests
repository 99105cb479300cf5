import ./policy { Transaction }

// Each row has a transaction and whom it waits on.
fn graph_of(rows: [(Id, List<Id>)]) -> WaitGraph {
  var graph = WaitGraph()
  for (id, holders) in rows {
    graph.set_waits(Transaction { id, job: 1, work: 0 }, holders)
  }

  graph
}

test "a route takes the nearest step that's left, until none is" {
  graph = graph_of([(0, [5]), (1, [0]), (2, [0]), (3, [2]), (4, [3, 1]), (5, [4])])
  var routes = Routes(graph, :forward, Set.of([0, 1, 2, 3, 4, 5]))
  expect routes.between(graph, 5, 0) == [4, 1] and routes.between(graph, 0, 0) == [5, 4, 1]

  routes.remove(graph, 1)
  expect routes.between(graph, 5, 0) == [4, 3, 2]

  routes.remove(graph, 2)
  expect routes.members.is_empty()
}

test "a dead end has no route, and nor has one that's cut off" {
  graph = graph_of([(0, [1, 3]), (1, [2]), (2, [0]), (3, [0, 7]), (7, [8])])
  ids = Set.of([u64(0), 1, 2, 3, 7, 8])
  var forward = Routes(graph, :forward, ids), backward = Routes(graph, :backward, ids)
  expect forward.members == Set.of([0, 1, 2, 3]) and backward.between(graph, 8, 0) == [7, 3]

  forward.remove(graph, 1)
  backward.remove(graph, 1)
  expect forward.members == Set.of([0, 2, 3]) and backward.members == Set.of([0, 3, 7, 8])
}
