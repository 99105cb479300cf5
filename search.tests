import ./fixtures { Wait, graph_of, waiting }

// 1 waits on 2, and 2 on 3. One line of bystanders leads to 1, and another leads on from 3.
test "there are suspects only if there's a loop, whichever side runs out first" {
  (leading_in, leading_on) = (each(u64(0), 1, 50), each(u64(0), 1, 50))
  var waits = List<Wait>()
  for id in 100..100 + leading_in {
    waits.push(waiting(id, [if id == 100 { 1 } else { id - 1 }]))
  }

  for id in 200..200 + leading_on { waits.push(waiting(id, [id + 1])) }
  waits.extend([waiting(1, [2]), waiting(2, [3])])
  expect suspects(graph_of(waits + [waiting(3, [200])]), 1).is_empty()
  expect suspects(graph_of(waits + [waiting(3, [200, 1])]), 1).keys()[..3] == [1, 2, 3]
}
