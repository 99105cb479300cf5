test "the overlap is in the first set's order, whichever is smaller" (first: [u8], second: [u8]) {
  (ids, others) = (Set.of(first.map(id => Id(id % 16))), Set.of(second.map(id => Id(id % 16))))
  expect in_both(ids, others) == ids.keys().filter(id => others.has(id))
  expect first_in_both(ids, others) == ids.keys().find_where(id => others.has(id))
}
