import ./fixtures { graph_of, waiting, working }

type Few = u64 where it < 4
type Step = wait(Few, List<Few>) | remove_waiter(Few) | remove_blocker(Few)

test "a graph agrees with a list of pairs, and keeps nothing once it's emptied" (steps: [Step]) {
  var graph = WaitGraph(), pairs = List<(Id, Id)>()
  for step in steps {
    match step {
      :wait(waiter, holders) => {
        graph.set_waits(working(waiter, 0), holders.map(id => Id(id)))
        pairs.retain(pair => pair.0 != waiter)
        for holder in holders { pairs.push((waiter, holder)) }
      }
      :remove_waiter(id) => {
        graph.remove_waiter(id)
        pairs.retain(pair => pair.0 != id)
      }
      :remove_blocker(id) => {
        graph.remove_blocker(id)
        pairs.retain(pair => pair.1 != id)
      }
    }

    for a in u64(0)..4 {
      for b in u64(0)..4 {
        expect graph.blockers_of(a).has(b) == pairs.has((a, b))
        expect graph.waiters_on(b).has(a) == pairs.has((a, b))
      }
    }
  }

  for id in u64(0)..4 { graph.remove_waiter(id) }
  expect graph.is_empty()
}

test "a new wait replaces what was reported with the last one" {
  var graph = WaitGraph()
  graph.set_waits(working(1, 5), [2])
  graph.set_waits(working(1, 8), [3])
  expect graph.report(1) == working(1, 8)
  expect graph.report(3) is none
}

// 2 waits on the holder 1, and 3 and 4 have queued behind it.
fn queue() -> WaitGraph {
  graph_of([waiting(2, [1]), waiting(3, ahead: [2]), waiting(4, ahead: [2, 3, 3])])
}

test "one that's named as ahead is a holder if it's in both lists, or isn't waiting" {
  var graph = queue()
  graph.set_queued_waits(working(5, 0), [2], [1, 2, 3])
  expect graph.blockers_of(5) == Set.of([1, 2, 3])
  expect graph.blockers_of(5).filter(id => graph.is_behind(5, id)) == Set.of([3])
}

test "reporting again keeps a place and a count, and stopping loses both for good" {
  var graph = queue()
  graph.count_passed(Set.of([1, 3]))
  if each(true, false) {
    graph.set_waits(working(3, 0), [2])
  } else {
    graph.set_queued_waits(working(3, 0), [2], [])
  }

  expect graph.is_behind(4, 3) and not graph.is_behind(3, 2)
  expect graph.times_passed(3) == 1 and graph.times_passed(1) == 0

  graph.remove_waiter(3)
  graph.set_waits(working(3, 0), [2])
  expect graph.waits(4, 3) and not graph.is_behind(4, 3) and graph.times_passed(3) == 0
}

test "a passer becomes a holder for those ahead of it and those behind it" {
  var graph = queue()
  expect graph.let_pass(3) == [2]
  expect graph.report(3) is none and graph.blockers_of(3).is_empty()
  expect graph.blockers_of(2) == Set.of([1, 3]) and graph.waiters_on(3) == Set.of([2, 4])
  expect not graph.is_behind(2, 3) and not graph.is_behind(4, 3) and graph.is_behind(4, 2)

  graph.count_passed(Set.of([2]))
  for id in u64(1)..5 { graph.remove_waiter(id) }
  expect graph.is_empty()
}
