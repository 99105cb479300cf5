import ./policy { Transaction }

fn wait(edit graph: WaitGraph, id: Id, holders: [Id]) {
  graph.set_waits(Transaction { id, job: 1, work: 0 }, holders)
}

// 1 waits on 2, and 2 on 3. One line of bystanders leads to 1, and another leads on from 3.
test "there are suspects only if there's a loop, whichever side runs out first" {
  (leading_in, leading_on) = (each(u64(0), 1, 50), each(u64(0), 1, 50))
  var graph = WaitGraph()
  for id in 100..100 + leading_in {
    wait(edit graph, id, [if id == 100 { 1 } else { id - 1 }])
  }

  for id in 200..200 + leading_on { wait(edit graph, id, [id + 1]) }
  wait(edit graph, 1, [2])
  wait(edit graph, 2, [3])
  wait(edit graph, 3, [200])
  expect suspects(graph, 1).is_empty()

  wait(edit graph, 3, [200, 1])
  expect suspects(graph, 1).keys()[..3] == [1, 2, 3]
}
