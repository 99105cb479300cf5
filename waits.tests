type Few = u64 where it < 4
type Step = wait(Few, List<Few>) | remove_waiter(Few) | remove_holder(Few)

test "a graph agrees with a list of pairs, and keeps nothing once it's emptied" (steps: [Step]) {
  var graph = WaitGraph(), pairs = List<(Id, Id)>()
  for step in steps {
    match step {
      :wait(waiter, holders) => {
        graph.set_waits(Transaction { id: waiter, job: 1, work: 0 }, holders.map(id => Id(id)))
        pairs.retain(pair => pair.0 != waiter)
        for holder in holders { pairs.push((waiter, holder)) }
      }
      :remove_waiter(id) => {
        graph.remove_waiter(id)
        pairs.retain(pair => pair.0 != id)
      }
      :remove_holder(id) => {
        graph.remove_holder(id)
        pairs.retain(pair => pair.1 != id)
      }
    }

    for a in u64(0)..4 {
      for b in u64(0)..4 {
        expect graph.holders_of(a).has(b) == pairs.has((a, b))
        expect graph.waiters_on(b).has(a) == pairs.has((a, b))
      }
    }
  }

  for id in u64(0)..4 { graph.remove_waiter(id) }
  expect graph.is_empty()
}

test "a new wait replaces what was reported with the last one" {
  var graph = WaitGraph()
  graph.set_waits(Transaction { id: 1, job: 1, work: 5 }, [2])
  graph.set_waits(Transaction { id: 1, job: 1, work: 8 }, [3])
  expect graph.report(1) == Transaction { id: 1, job: 1, work: 8 }
  expect graph.report(3) is none
}
