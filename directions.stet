// What the searches share: the two ways to follow a wait, and why neither misses a loop's member.
//
// There are three breadth-first searches, since each needs something that would slow the others.
// - `Search`, in search.stet, finds out whether there's a loop. Most waits need no other, so it
//   keeps only whom it has reached. It stops after each transaction, so that two can take turns.
// - `Trail.grow`, in trail.stet, also keeps the step that reached each one, to give a chain. It
//   stays within a set, and can go on from a newcomer to that set without starting again.
// - `follow_detours`, in bottlenecks.stet, stops at the members of one loop, and keeps only how far
//   along that loop it came out.

import ./loops { is_loop, search_reaches_all }
import ./policy { Id }
import ./waits { WaitGraph }

// A step forward goes from a waiter to its blocker, and a step backward goes the other way.
pub type Direction = forward | backward

pub fn Direction.opposite(self) -> Direction {
  if self == :forward { :backward } else { :forward }
}

pub spec fn is_step(graph: WaitGraph, direction: Direction, from: Id, to: Id) -> Bool {
  if direction == :forward { graph.waits(from, to) } else { graph.waits(to, from) }
}

// Returns those that are one step from `from`.
pub fn steps(graph: WaitGraph, direction: Direction, from: Id) -> read Set<Id> {
  claim every to: Id { result.has(to) == is_step(graph, direction, from, to) }

  if direction == :forward { graph.blockers_of(from) } else { graph.waiters_on(from) }
}

// A search that takes every step between a loop's members reaches them all, whichever way it goes.
pub proof fn misses_nobody(
  graph: WaitGraph,
  direction: Direction,
  chain: [Id],
  start: Id,
  is_reached: fn(Id) -> Bool,
) {
  require is_loop(graph, chain), chain.has(start), is_reached(start)
  require every from in chain {
    every to in chain {
      if is_reached(from) and is_step(graph, direction, from, to) { is_reached(to) }
    }
  }

  claim every id in chain { is_reached(id) }

  if direction == :forward {
    search_reaches_all(graph, chain, start, is_reached)
  } else if chain.first_where(id => not is_reached(id)) is some(missed) {
    // One that was missed could only wait on others that were, and so on round to the start.
    search_reaches_all(graph, chain, missed, id => not is_reached(id))
  }
}
