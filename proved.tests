test "the oldest job really does lose `patience` times, if it's always the cheapest" {
  patience = each(u32(0), 1, 5)
  var breaker = Breaker(patience), events = List<Event>()
  for round in u64(1)..20 {
    rival = Transaction { id: 2 * round + 1, job: 2 * round + 1, work: 9 }
    events.push(:wait(0, [rival.id]))
    events.push(:other(:wait(rival, [2 * round])))
    events.push(:other(:finish(rival.id)))
    events.push(:retry(2 * round + 2))
  }

  first = Transaction { id: 2, job: 2, work: 0 }
  expect losses_of_oldest(edit breaker, first, events) == patience
}

test "a costly oldest job loses `patience` times if it's marked, and otherwise never" {
  var breaker = Breaker(3), events = List<Event>()
  is_background = each(false, true)
  events.push(:mark(is_background))
  for id in u64(2)..20 {
    events.push(:wait(900, [id]))
    events.push(:other(:wait(Transaction { id, job: id, work: 1 }, [1])))
    events.push(:other(:finish(id)))
    events.push(:retry(1))
  }

  first = Transaction { id: 1, job: 1, work: 0 }
  expect losses_of_oldest(edit breaker, first, events) == if is_background { 3 } else { 0 }
}
