import ./fixtures { graph_of, waiting }

test "a route takes the nearest step that's left, until none is" {
  graph = graph_of([
    waiting(0, [5]),
    waiting(1, [0]),
    waiting(2, [0]),
    waiting(3, [2]),
    waiting(4, [3, 1]),
    waiting(5, [4]),
  ])
  var routes = Routes(graph, :forward, Set.of([0, 1, 2, 3, 4, 5]))
  expect routes.between(graph, 5, 0) == [4, 1] and routes.between(graph, 0, 0) == [5, 4, 1]

  routes.remove(graph, 1)
  expect routes.between(graph, 5, 0) == [4, 3, 2]

  routes.remove(graph, 2)
  expect routes.members.is_empty()
}

test "a dead end has no route, and nor has one that's cut off" {
  graph = graph_of([
    waiting(0, [1, 3]),
    waiting(1, [2]),
    waiting(2, [0]),
    waiting(3, [0, 7]),
    waiting(7, [8]),
  ])
  ids = Set.of([u64(0), 1, 2, 3, 7, 8])
  var forward = Routes(graph, :forward, ids), backward = Routes(graph, :backward, ids)
  expect forward.members == Set.of([0, 1, 2, 3]) and backward.between(graph, 8, 0) == [7, 3]

  forward.remove(graph, 1)
  backward.remove(graph, 1)
  expect forward.members == Set.of([0, 2, 3]) and backward.members == Set.of([0, 3, 7, 8])
}
