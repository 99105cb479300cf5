// Finds the transactions that could each break all of a wait's loops alone.

part proofs/bottlenecks

import ./loops {
  SpecChain, is_in_every_loop, is_in_this_loop, is_loop, is_path, is_waited_on, search_is_bounded,
  search_reaches_all,
}
import ./policy { Id }
import ./waits { WaitGraph }

// Given one loop, returns those that are in every loop through its first member.
//
// It goes along the chain, and follows each detour from it until that rejoins it. A member is in
// every loop unless a detour from an earlier one rejoins after it.
pub fn find(graph: WaitGraph, chain: [Id]) -> List<Id> {
  proved require is_loop(graph, chain) and chain.all_distinct(id => id)

  claim every id: Id { result.has(id) == is_in_every_loop(graph, chain[0], id) }

  places = places_in(chain)
  var found = List<Id>(), reached = Set<Id>(), furthest = 0
  for place, member in chain {
    invariant 0 <= furthest <= chain.size

    // Of the members so far, just those that are in every loop have been found.
    invariant every id in found { is_in_every_loop(graph, chain[0], id) }
    invariant every i in 0..place {
      if is_in_every_loop(graph, chain[0], chain[i]) { found.has(chain[i]) }
    }

    invariant every i in place..furthest { not is_in_every_loop(graph, chain[0], chain[i]) }
    invariant every i in 0..chain.size { reached.has(chain[i]) == (i < place) }

    invariant every a: Id, b: Id {
      if reached.has(a) and graph.waits(a, b) { is_within(places, reached, furthest, b) }
    }

    if furthest <= place {
      proof only_way_out(graph, chain[0], reached, member)
      found.push(member)
    }

    furthest = max(furthest, follow_detours(graph, chain, places, place, edit reached))
  }

  found
}

// Where a wait on each member rejoins the chain. For the first, that's at the end.
spec fn are_places(chain: [Id], places: Map<Id, Int>) -> Bool {
  every i in 0..chain.size {
    places.get(chain[i]) == if i == 0 { chain.size } else { i }
  }
    and every id: Id {
      if places.get(id) is some(place) {
        0 < place <= chain.size and id == chain[if place == chain.size { 0 } else { place }]
      }
    }
}

fn places_in(chain: [Id]) -> Map<Id, Int> {
  proved require chain.size > 0 and chain.all_distinct(id => id)

  claim are_places(chain, result)

  var places = Map<Id, Int>()
  for place, member in chain {
    invariant every i in 0..place { places.get(chain[i]) == i }
    invariant every id: Id {
      if places.get(id) is some(i) { 0 <= i < place and id == chain[i] }
    }

    places[member] = place
  }

  places[chain[0]] = chain.size
  places
}

// A wait on `blocker` has been followed, or rejoins the chain no later than `furthest`.
spec fn is_within(places: Map<Id, Int>, reached: Set<Id>, furthest: Int, blocker: Id) -> Bool {
  if places.get(blocker) is some(place) { place <= furthest } else { reached.has(blocker) }
}

// Adds the member at `place` to `reached`, with all that it leads to off the chain, and returns the
// furthest place where one of those that are new rejoins it. directions.stet compares this search
// with the other two.
fn follow_detours(
  graph: WaitGraph,
  chain: [Id],
  places: Map<Id, Int>,
  place: Size,
  edit reached: Set<Id>,
) -> Int {
  proved require is_loop(graph, chain)
    and chain.all_distinct(id => id)
    and are_places(chain, places)
  proved require place < chain.size and not reached.has(chain[place])
  proved require every id: Id {
    if reached.has(id) { graph.everyone().has(id) }
  }

  claim 0 <= result <= chain.size
  claim every i in place + 1..result { not is_in_every_loop(graph, chain[0], chain[i]) }
  claim every id: Id {
    if reached.has(id) { graph.everyone().has(id) }
  }

  claim every id: Id {
    if (old reached).has(id) or id == chain[place] {
      reached.has(id)
    } else {
      not (reached.has(id) and places.has(id))
    }
  }

  claim every a: Id, b: Id {
    if reached.has(a) and not (old reached).has(a) and graph.waits(a, b) {
      is_within(places, reached, result, b)
    }
  }

  spec start = reached.size
  var at = reached.size, furthest = 0
  proof detour_begins(graph, chain, place)
  proof is_waited_on(graph, chain, chain[place])
  reached.add(chain[place])
  while at < reached.size {
    decreases graph.everyone().size + 1 - at
    invariant start <= at <= reached.size and 0 <= furthest <= chain.size
    invariant every i in place + 1..furthest { not is_in_every_loop(graph, chain[0], chain[i]) }
    invariant every id: Id {
      if reached.has(id) { graph.everyone().has(id) }
    }

    invariant every id: Id {
      if (old reached).has(id) or id == chain[place] {
        reached.has(id)
      } else {
        not (reached.has(id) and places.has(id))
      }
    }

    invariant every i in 0..start { reached.key_at(i) == (old reached).key_at(i) }
    invariant every i in start..reached.size { has_detour(graph, chain, place, reached.key_at(i)) }
    invariant every i in start..at {
      every b: Id {
        if graph.waits(reached.key_at(i), b) { is_within(places, reached, furthest, b) }
      }
    }

    proof search_is_bounded(graph, chain[0], reached.keys())
    waiter = reached.key_at(at)
    spec before = reached.size
    rejoins = follow_waits(graph.blockers_of(waiter), places, edit reached)
    prove every i in before..reached.size {
      has_detour(graph, chain, place, reached.key_at(i))
    } by {
      detour_goes_on(graph, chain, place, waiter, reached.key_at(i))
    }

    if rejoins > furthest {
      proof detour_rejoins(graph, chain, place, waiter, rejoins)
      furthest = rejoins
    }

    at += 1
  }

  furthest
}

// Adds the blockers that are off the chain to `reached`, and returns the furthest place of the
// rest, or 0 if there are none.
fn follow_waits(blockers: Set<Id>, places: Map<Id, Int>, edit reached: Set<Id>) -> Int {
  spec before = (old reached).size
  claim before <= reached.size
  claim every i in 0..before { reached.key_at(i) == (old reached).key_at(i) }
  claim every i in before..reached.size {
    blockers.has(reached.key_at(i)) and not places.has(reached.key_at(i))
  }

  claim every id: Id {
    reached.has(id) == ((old reached).has(id) or (blockers.has(id) and not places.has(id)))
  }

  claim every id: Id {
    if blockers.has(id) and places.get(id) is some(place) { place <= result }
  }

  claim result == 0 or any id: Id { blockers.has(id) and places.get(id) == result }

  var furthest = 0
  for blocker in blockers {
    if places.get(blocker) is some(place) {
      furthest = max(furthest, place)
    } else {
      reached.add(blocker)
    }
  }

  furthest
}
