test "the oldest job really does lose `patience` times, if it's always the cheapest" {
  patience = each(u32(0), 1, 5)
  var breaker = Breaker(patience), events = List<Event>()
  for round in u64(1)..20 {
    rival = Transaction { id: 2 * round + 1, job: 2 * round + 1, work: 9 }
    events.push(:wait(0, [rival.id]))
    events.push(:other(:wait(rival, [2 * round])))
    events.push(:other(:finish(rival.id)))
    events.push(:retry(2 * round + 2))
  }

  first = Transaction { id: 2, job: 2, work: 0 }
  expect losses_of_oldest(edit breaker, first, events) == patience
}
